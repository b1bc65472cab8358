// The form that a word is sent from.
import ../focus
import ../game
import ../ids
import ../page_layout
import ../rules/dictionary { Word }
import ../scrolling
import ./ticker { Ticker }
import ./typing { read_typed }

const most_recent_words = 7

pub view Sender(on.send: Word) {
  var typed = ""
  var complaint: Text? = none

  fn submit() {
    // This is only a second press, since the first one emptied the field.
    if @typed.is_empty() and game.is_flying { return }

    match read_typed(@typed) {
      :refused(reason) => {
        @complaint = reason
        scrolling.after(:refusal)
      }
      :word(word) => {
        @typed = ""
        @complaint = none
        on.send(word)
      }
    }
  }

  <section class="paper sender">
    <Ticker/>
    <form on.submit={submit()}>
      <label for={ids.word_field} class.sr-only={label_gives_way(@complaint is not none)}>
        "Type a word that will arrive as a desk wants it"
      </label>
      <div class="keys">
        <input
          id={ids.word_field}
          value={edit @typed}
          on.input={
            @complaint = none
            scrolling.after(:typing)
          }
          aria-invalid={@complaint is not none}
          aria-describedby="complaint"
          autofocus={focus.starts_in_field}
          autocomplete="off"
          autocapitalize="characters"
          spellcheck="false"
          enterkeyhint="send"
        />
        <button class="brass" on.click={focus.return_to_field(event)}>"Send"</button>
      </div>
      <p id="complaint" role="alert">{@complaint else ""}</p>
    </form>
    if not page_layout.is_sideways { <RecentWords on.pick={on.send(value)}/> }
  </section>

  // A strip has no room for these, so they get a paper of their own.
  if page_layout.is_sideways { <RecentWords is_apart={true} on.pick={on.send(value)}/> }
}

// On a phone, a verdict or a complaint takes the label's place where a taller panel would hide the
// desks or a flight.
fn label_gives_way(has_complaint: Bool) -> Bool {
  has_verdict = game.landed_trip is not none
  match page_layout.current {
    :sideways => has_verdict or has_complaint
    :upright => (has_verdict and page_layout.is_slim) or (has_complaint and game.is_flying)
    else => false
  }
}

view RecentWords(is_apart: Bool = false, on.pick: Word) {
  words = game.logbook.sent.reversed().filter_map(text => Word.of(text))

  if words.is_empty() { return }

  <p class="recent" class.paper={is_apart}>
    "Send again:"
    for word in words[..min(words.size, most_recent_words)] {
      <button
        class="link"
        on.click={
          on.pick(word)
          focus.return_to_field(event)
        }
      >
        {word.upper_ascii()}
      </button>
    }
  </p>
}
