// Reading the word or the note that a player has typed.
import ../rules/dictionary { Word, is_listed, longest_word }
import ../rules/note { Note }

pub type Typed = word(Word) | refused(reason: Text)

pub fn read_typed(typed: Str) -> Typed {
  // Just the listed words get in, and the word that's sent is the one that was typed.
  claim match result {
    :word(word) => word == typed.trim().lower_ascii()
    :refused(_) => not is_listed(typed.trim().lower_ascii())
  }

  text = typed.trim().lower_ascii()
  if Word.of(text) is some(word) { return :word(word) }

  :refused(
    if text.is_empty() {
      "Type a word first."
    } else if not text.bytes.all(letter => letter is 'a'..='z') {
      "Send one word, in letters from A to Z."
    } else if text.size > longest_word {
      "A canister holds {longest_word} letters at most."
    } else {
      "{text.upper_ascii()} isn’t in the office dictionary."
    }
  )
}

// No listed word is turned away, whichever of its letters are typed as capitals.
pub proof fn every_word_gets_in(word: Word, typed: Str) {
  require typed.size == word.size
  require every i in 0..word.size { typed[i] == word[i] or typed[i] + ('a' - 'A') == word[i] }
  claim read_typed(typed) == :word(word)
}

expect read_typed(" Rats ") == :word("rats")
expect read_typed("  ") == :refused("Type a word first.")

expect read_typed(each("two words", "café", "r2"))
  == :refused("Send one word, in letters from A to Z.")

expect read_typed("letters") == :refused("A canister holds 6 letters at most.")
expect read_typed("niar") == :refused("NIAR isn’t in the office dictionary.")

pub type TypedNote = note(Note) | refused(reason: Text)

pub fn read_note(typed: Str) -> TypedNote {
  // One to six letters or ?s get in, just as they were typed, and nothing else does.
  spec small = typed.trim().lower_ascii()
  claim (result is :note(_))
    == (1 <= small.size <= 6
      and every letter in small.bytes { 'a' <= letter <= 'z' or letter == '?' })
  claim if result is :note(note) { note == small }

  text = typed.trim().lower_ascii()
  if Note.of(text) is some(note) { return :note(note) }

  :refused(
    if text.is_empty() {
      "Type a note first."
    } else if not text.bytes.all(letter => letter is 'a'..='z' | '?') {
      "Use only letters from A to Z, or ?."
    } else {
      "A note has {longest_word} letters at most."
    }
  )
}

expect read_note(" ?hOPs ") == :note("?hops") and read_note("??????") == :note("??????")
expect read_note("  ") == :refused("Type a note first.")

expect read_note(each("hop5", "a b", "café", "_hops"))
  == :refused("Use only letters from A to Z, or ?.")

expect read_note(each("chopped", "???????")) == :refused("A note has 6 letters at most.")
