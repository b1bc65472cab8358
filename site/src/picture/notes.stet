// The scrap of paper on each machine, which has its newest note, or else invites one.
import ../building/plan { Site }
import ../game
import ../pencil { Checked }
import ../rules/note { Mark }
import ./layout { Layout, Point, machine_height }

// A scrap this size just fits between a machine and the label of the one above it.
const scrap_height = 22.0
const letter_width = 12.0
const mark_width = 18.0
const margin = 5.0
const blank_width = 84.0

pub view Notes(layout: Layout, on.choose: Size) {
  for machine, site in game.floor.plan.sites key machine {
    newest = pencil.notes[machine].first()
    width = if newest is some(checked) { scrap_width(checked) } else { blank_width }
    <g
      class={if newest is none { "unwritten" } else { "note" }}
      transform={scrap_corner(site, layout, width).translation()}
      role="presentation"
      aria-hidden="true"
      on.click={on.choose(machine)}
    >
      <rect width={width} height={scrap_height} rx="2"/>
      if newest is some(checked) { <Jotting checked={checked}/> } else { <Invitation/> }
    </g>
  }
}

// An I gets half a letter's room, or it would be stretched into a slash.
fn word_width(checked: Checked) -> F64 {
  (F64(checked.note.size) - F64(checked.note.bytes.count(letter => letter == 'i')) / 2.0)
    * letter_width
}

fn scrap_width(checked: Checked) -> F64 {
  word_width(checked) + 2.0 * margin + if checked.outlook.mark() is none { 0.0 } else { mark_width }
}

// A scrap stands on top of its machine. If there's a yes or a no there, it stands to the left of
// that.
fn scrap_corner(site: Site, layout: Layout, width: F64) -> Point {
  middle = layout.point(site.cell)
  has_sign_on_top =
    site.exits is :fork(_, _) and site.tubes().any(tube => layout.outlet(tube).y < middle.y)
  Point {
    x: middle.x - if has_sign_on_top { width + 24.0 } else { width / 2.0 },
    y: middle.y - machine_height / 2.0 - 2.0 - scrap_height,
  }
}

// The word is fitted to its scrap, since each device has its own handwriting.
view Jotting(checked: Checked) {
  <text x={margin} y="18" textLength={word_width(checked)} lengthAdjust="spacingAndGlyphs">
    {checked.note.upper_ascii()}
  </text>
  if checked.outlook.mark() is some(mark) {
    <path
      class="mark {mark.name}ed"
      transform="translate({margin + word_width(checked) + 11.0} 11)"
      d={strokes(mark)}
    />
  }
}

table strokes(mark: Mark) -> Str {
  :tick  => "M-7 1-2 7Q1-2 8-7"
  :cross => "M-6-7Q0-1 7 7M6-7Q0 1-6 7"
}

view Invitation() {
  <g transform="translate(20 11) rotate(-24)">
    <path class="wood" d="M-16 0-8-4.5V4.5Z"/>
    <path class="paint" d="M-8-4.5H10V4.5H-8Z"/>
    <path class="eraser" d="M10-4.5H15V4.5H10Z"/>
  </g>
  <text x="39" y="17" textLength="39" lengthAdjust="spacingAndGlyphs">"note"</text>
}
