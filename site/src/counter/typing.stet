// Reading the word that a player has typed.
import ../rules/dictionary { Word, is_listed, longest_word }

pub type Typed = word(Word) | refused(reason: Text)

pub fn read_typed(typed: Str) -> Typed {
  // Just the listed words get in, and the word that's sent is the one that was typed.
  claim match result {
    :word(word) => word == typed.trim().lower_ascii()
    :refused(_) => not is_listed(typed.trim().lower_ascii())
  }

  text = typed.trim().lower_ascii()
  if Word.of(text) is some(word) { return :word(word) }

  :refused(
    if text.is_empty() {
      "Type a word first."
    } else if not text.bytes.all(letter => letter is 'a'..='z') {
      "Send one word, in letters from A to Z."
    } else if text.size > longest_word {
      "A canister holds {longest_word} letters at most."
    } else {
      "{text.upper_ascii()} isn’t in the office dictionary."
    }
  )
}

// No listed word is turned away, whichever of its letters are typed as capitals.
pub proof fn every_word_gets_in(word: Word, typed: Str) {
  require typed.size == word.size
  require every i in 0..word.size { typed[i] == word[i] or typed[i] + ('a' - 'A') == word[i] }
  claim read_typed(typed) == :word(word)
}

expect read_typed(" Rats ") == :word("rats")
expect read_typed("  ") == :refused("Type a word first.")

expect read_typed(each("two words", "café", "r2"))
  == :refused("Send one word, in letters from A to Z.")

expect read_typed("letters") == :refused("A canister holds 6 letters at most.")
expect read_typed("niar") == :refused("NIAR isn’t in the office dictionary.")
