// The machines, in plain English.
import ./rules/maze { Machine }
import ./rules/spelling { Change, Question }

pub fn capital(letter: Char) -> Text { "{letter}".upper_ascii() }

// The few words that fit on a station's plate.
pub table plate(change: Change) -> Str {
  :clip_first    => "clip first"
  :clip_last     => "clip last"
  :reverse       => "reverse"
  :replace(_, _) => "replace"
  :trade(_, _)   => "trade"
  :next_vowel    => "next vowel"
  :next_initial  => "bump first"
}

// This follows "it will", as in "it will clip off the first letter".
pub fn deed(change: Change) -> Text {
  match change {
    :clip_first => "clip off the first letter"
    :clip_last => "clip off the last letter"
    :reverse => "reverse the word"
    :replace(from, to) => "turn every {capital(from)} into {capital(to)}"
    :trade(one, other) => "turn every {capital(one)} into {capital(other)}, and every {capital(other)} into {capital(one)}"
    :next_vowel => "move every vowel on: A to E, E to I, I to O, O to U, U to A"
    :next_initial => "move the first letter one on in the alphabet"
  }
}

// A junction's sign has small words above a large one.
pub fn sign(question: Question) -> (Text, Text) {
  match question {
    :longer_than(length) => ("longer than", "{length}?")
    :has_length(length) => ("length is", "{length}?")
    :starts_with(letter) => ("starts with", "{capital(letter)}?")
    :ends_with(letter) => ("ends in", "{capital(letter)}?")
    :contains(letter) => ("contains", "{capital(letter)}?")
    :starts_a_to_m => ("starts with", "A–M?")
  }
}

pub fn asked(question: Question) -> Text {
  match question {
    :longer_than(length) => "Does it have more than {length} letters?"
    :has_length(length) => "Does it have exactly {length} letters?"
    :starts_with(letter) => "Does it start with {capital(letter)}?"
    :ends_with(letter) => "Does it end in {capital(letter)}?"
    :contains(letter) => "Does it contain the letter {capital(letter)}?"
    :starts_a_to_m => "Does it start with a letter from A to M?"
  }
}

// The words on a machine, which tell it from its neighbors.
pub fn nickname(machine: Machine) -> Text {
  match machine {
    :station(change, _) => plate(change)
    :junction(question, _, _) => {
      (small, large) = sign(question)
      "{small} {large}"
    }
  }
}

// This follows a machine's number, as in "Machine 3 will reverse the word." A station's
// sentence can be given a longer ending.
pub fn rule(machine: Machine, ending: Str = ".") -> Text {
  match machine {
    :station(change, _) => "will {deed(change)}{ending}"
    :junction(question, _, _) => "asks: {asked(question)}"
  }
}
