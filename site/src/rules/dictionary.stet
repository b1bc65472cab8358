// The built-in words. Each has one to six letters, from a to z.

pub const longest_word = 6

// Every order can be filled with everyday words alone. The unusual ones are there so that a player
// who thinks of one isn't told that it's no word.
type Rarity = everyday | unusual

// The lists are read by the build, which stops at a word that has any other letter.
type SmallLetters = Text where every letter in it.bytes { 'a' <= letter <= 'z' }

const everyday_text: Str = embed "everyday_words.txt"
const unusual_text: Str = embed "unusual_words.txt"
const rarities = read_lists()

fn read_lists() -> Map<SmallLetters, Rarity> {
  var found = Map<SmallLetters, Rarity>()
  for word in everyday_text.words() { found[word] = :everyday }
  for word in unusual_text.words() { found[word] = :unusual }
  found
}

pub type Word = Text where is_listed(it)

pub fn is_listed(text: Str) -> Bool {
  claim if result {
    every letter in text.bytes { 'a' <= letter <= 'z' }
  }

  1 <= text.size <= longest_word and rarities.has(text)
}

pub fn is_everyday(text: Str) -> Bool { rarities.get(text) == :everyday }

pub fn all_words() -> List<Word> {
  claim every word: Word { result.has(word) }
  claim result.all_distinct(word => word)

  rarities.keys().filter_map(text => Word.of(text))
}
