// The stations and the junctions.
import ../building/plan { Site }
import ../ids
import ../rules/maze { Machine }
import ../rules/spelling { Change, Question }
import ../wording { capital }
import ./layout { Layout }

pub view MachinePicture(
  index: Size,
  machine: Machine,
  site: Site,
  is_busy: Bool,
  chosen: Size?,
  layout: Layout,
  on.choose,
) {
  // A tooltip would take the Escape that's meant for an open notepad.
  has_tip = chosen is none

  <g
    id={ids.machine(index)}
    class="machine"
    class.busy={is_busy}
    transform={layout.point(site.cell).translation()}
    role="button"
    tabindex="0"
    aria-label="Machine {index + 1}, {wording.nickname(machine)}"
    aria-describedby="about-machine-{index}"
    aria-expanded={chosen == index}
    on.click={on.choose()}
    on.keydown.enter.prevent={on.choose()}
    on.keydown.space.prevent={on.choose()}
  >
    match machine {
      :station(change, _) => <Station change={change} has_tip={has_tip}/>
      :junction(question, _, _) => <Junction question={question} has_tip={has_tip}/>
    }
  </g>
  if site.exits is :fork(yes, no) {
    <g class="exit yes" aria-hidden="true" transform={layout.outlet(yes).translation()}>
      <ExitSign word="yes"/>
    </g>
    <g class="exit no" aria-hidden="true" transform={layout.outlet(no).translation()}>
      <ExitSign word="no"/>
    </g>
  }
}

view Junction(question: Question, has_tip: Bool) {
  (small, large) = wording.sign(question)

  <g class="junction" data-tip={if has_tip { wording.asked(question) }}>
    <path class="shadow" d="M-44-44H44L66 0 44 44H-44L-66 0Z"/>
    <path class="enamel" d="M-44-44H44L66 0 44 44H-44L-66 0Z"/>
    <text class="small-words" y="-9">{small}</text>
    <text class="large-word" y="24">{large}</text>
  </g>
}

view ExitSign(word: Str) {
  <rect x="-22" y="-12" width="44" height="24" rx="12"/>
  <text y="5">{word}</text>
}

pub view Station(change: Change, has_tip: Bool = true) {
  <g class="station" data-tip={if has_tip { "This will {wording.deed(change)}." }}>
    <rect class="shadow" x="-64" y="-44" width="128" height="88" rx="12"/>
    <rect class="casing" x="-64" y="-44" width="128" height="88" rx="12"/>
    <rect class="window" x="-55" y="-35" width="110" height="46" rx="6"/>
    <g transform="translate(0 -12)"><Emblem change={change}/></g>
    <text class="plate" y="33">{wording.plate(change)}</text>
  </g>
}

view Emblem(change: Change) {
  match change {
    :clip_first => <Shears/>
    :clip_last => <g transform="scale(-1 1)"><Shears/></g>
    :reverse => {
      <Blanks/>
      <path class="stroke" d="M32-1C26-17-26-17-32-1M-35-10-32-1-23-3M35-10 32-1 23-3"/>
    }
    :replace(from, to) => {
      <LetterPair first={from} second={to}/>
      <path class="stroke" d="M-12 0H12M5-6 12 0 5 6"/>
    }
    :trade(one, other) => {
      <LetterPair first={one} second={other}/>
      <path class="stroke" d="M-12-6H12L6-11M12 6H-12L-6 11"/>
    }
    :next_vowel => {
      <text class="vowels" y="16">"AEIOU"</text>
      for x in [-37, -18, 1, 20] { <path class="stroke hop" d="M{x}-6q8-15 16 0l1-6m-1 6-5-3"/> }
    }
    :next_initial => {
      for x in [-8, 11, 30] {
        <rect class="blank" x={x} y="-8" width="15" height="17" rx="2"/>
      }
      <rect class="marked" x="-47" y="-15" width="34" height="30" rx="4"/>
      <text class="plus-one" x="-30" y="7">"+1"</text>
    }
  }
}

view Blanks() {
  for x in [-38, -18, 2, 22] {
    <rect class="blank" x={x} y="4" width="16" height="14" rx="2"/>
  }
}

view Shears() {
  for x in [-12, 8, 28] {
    <rect class="blank" x={x} y="-9" width="16" height="18" rx="2"/>
  }
  <rect
    class="marked"
    x="-8"
    y="-9"
    width="16"
    height="18"
    rx="2"
    transform="translate(-38 4) rotate(-22)"
  />
  <path class="stroke cut" d="M-21-19V19"/>
}

view LetterPair(first: Char, second: Char) {
  <text class="letter" x="-31" y="10">{capital(first)}</text>
  <text class="letter" x="31" y="10">{capital(second)}</text>
}
