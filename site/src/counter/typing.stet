// Reading the word that a player has typed.
import ../rules/dictionary { Word, longest_word }

pub type Typed = word(Word) | refused(reason: Text)

pub fn read_typed(typed: Str) -> Typed {
  text = typed.trim().lower_ascii()
  if Word.of(text) is some(word) { return :word(word) }

  :refused(
    if text.is_empty() {
      "Type a word first."
    } else if not text.bytes.all(letter => letter is 'a'..='z') {
      "Send one word, in letters from A to Z."
    } else if text.size > longest_word {
      "A canister holds {longest_word} letters at most."
    } else {
      "{text.upper_ascii()} isn’t in the office dictionary."
    }
  )
}

expect read_typed(" Rats ") == :word("rats")
expect read_typed("  ") == :refused("Type a word first.")

expect read_typed(each("two words", "café", "r2"))
  == :refused("Send one word, in letters from A to Z.")

expect read_typed("letters") == :refused("A canister holds 6 letters at most.")
expect read_typed("niar") == :refused("NIAR isn’t in the office dictionary.")
