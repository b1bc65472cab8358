// What the page scrolls to, and which of them wins the screen where they can't all fit.
import ./focus
import ./game
import ./ids
import ./page_layout
import ./pencil

// Each of these outranks the ones before it.
type Sight = desks | newest_note | notepad | field | flight

// A turn is a resize that makes a phone a sideways one, or ends that.
pub type Occasion = typing | sending | refusal | landing | choosing | writing | resize | turn

// Typing leaves out the flight, which is how the field comes to win then.
table is_wanted(occasion: Occasion, sight: Sight) -> Bool {
  :typing              | :field                              => true
  :sending or :refusal | :flight                             => true
  :landing             | :desks or :notepad                  => true
  :choosing            | :notepad or :flight                 => true
  :writing             | :newest_note or :notepad or :flight => true
  :resize              | :field or :flight                   => true
  :turn                | :notepad or :field or :flight       => true
  _                    | _                                   => false
}

// Each scroll goes only as far as it has to, so it undoes an earlier one only for want of room.
pub fn after(occasion: Occasion) {
  for sight in Sight.all {
    if is_wanted(occasion, sight) { show(sight) }
  }
}

// This does nothing if there's no such sight just now.
fn show(sight: Sight) {
  match sight {
    :desks => if page_layout.current == :upright { Window.scroll_into_view(ids.desks) }
    :newest_note => Window.scroll(ids.note_list, 0, 0)

    // A notepad and its machine wait for a flight to land.
    :notepad => if pencil.chosen_machine is some(machine) and not game.is_flying {
      Window.scroll_into_view(ids.machine(machine))
      Window.scroll_into_view(ids.notepad)
    }

    // A field's button is level with it, and so comes into view too.
    :field => if focus.field_in_use() is some(field) { Window.scroll_into_view(field) }
    :flight => if game.is_flying { Window.scroll_into_view(ids.board) }
  }
}

// A verdict moves things on the page, and so does finishing the floor, so they're drawn first.
task scroll_on_landing {
  run while game.landed_trip is not none

  await next_draw()
  after(:landing)
}
