// How to play, with an example of each kind of station.
import ./picture/machines { Station }
import ./rules/logbook { most_stars }
import ./rules/spelling { Change }
import ./sheet { Sheet }
import ./wording

const examples: List<(Change, Str)> = [
  (:clip_first, "plate"), (:clip_last, "plane"), (:reverse, "wolf"), (:replace('i', 'o'), "ship"),
  (:trade('l', 'r'), "lair"), (:next_vowel, "bag"), (:next_initial, "boat"),
]

pub view Help(on.close) {
  <Sheet title="How to play" on.close={on.close()}>
    <p>
      "Each desk wants a word. Type a word that the tubes will steer to that desk, and change into the one that it wants. "
      "It’s easiest to start at the desk and work backward."
    </p>
    <ul>
      <li>
        "A blue "
        <b>"junction"</b>
        " asks about the word as it is at that moment, and steers it by the answer."
      </li>
      <li>
        "A red "
        <b>"station"</b>
        " changes the word. If what comes out isn’t in the dictionary, the canister bursts."
      </li>
      <li>
        "Any word that delivers the order counts. An order is worth {most_stars} stars, less one for each hint. Misses are free."
      </li>
      <li>"A hint also marks its order’s route on the tubes. Route marks it again, for free."</li>
      <li>
        "Choose any machine to pencil a "
        <b>"note"</b>
        " on it, for free: the word as it goes into that machine, with ? for a letter that you don’t know. "
        "It gets a tick if it would go on to reach a desk as that desk’s word, and otherwise a cross. "
        "A tick doesn’t tell you whether any starting word can get there. That’s the puzzle."
      </li>
    </ul>
    <div class="stations">
      for i, (change, word) in examples key i { <Example change={change} word={word}/> }
    </div>
  </Sheet>
}

view Example(change: Change, word: Str) {
  <figure>
    <svg viewBox="-68 -48 140 102" role="img" aria-label={wording.plate(change)}>
      <Station change={change}/>
    </svg>
    <figcaption>
      <b class="word">"{word.upper_ascii()} → {change.apply(word).upper_ascii()}"</b>
      "It will {wording.deed(change)}."
    </figcaption>
  </figure>
}
