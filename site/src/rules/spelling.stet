// What a station can do to a word, and what a junction can ask about one.

pub type Letter = Char where 'a' <= it <= 'z'

pub type Change =
  | clip_first
  | clip_last
  | reverse
  | replace(Letter, Letter)  // Every one of the first letter becomes the second.
  | trade(Letter, Letter)    // Each of the two letters becomes the other.
  | next_vowel               // Every vowel moves on, from A through E, I, O and U back to A.
  | next_initial             // The first letter moves on through the alphabet, and Z becomes A.

pub type Question =
  | longer_than(Int)
  | has_length(Int)
  | starts_with(Letter)
  | ends_with(Letter)
  | contains(Letter)
  | starts_a_to_m

// The result need not be a word.
pub fn Change.apply(self, word: Str) -> Text { Text.from_chars(@respell(word.char_list())) }

fn Change.respell(self, letters: [Char]) -> List<Char> {
  claim result.size
    == if self is :clip_first | :clip_last { max(letters.size - 1, 0) } else { letters.size }

  [first, ..] = letters else return []
  match self {
    :clip_first => letters[1..]
    :clip_last => letters[..letters.size - 1]
    :reverse => letters.reversed()
    :replace(from, to) => letters.map(letter => if letter == from { to } else { letter })
    :trade(one, other) => letters.map(letter => traded(letter, one, other))
    :next_vowel => letters.map(vowel_after)
    :next_initial => [letter_after(first)] + letters[1..]
  }
}

fn traded(letter: Char, one: Char, other: Char) -> Char {
  if letter == one { other } else if letter == other { one } else { letter }
}

fn vowel_after(letter: Char) -> Char {
  match letter {
    'a' => 'e'
    'e' => 'i'
    'i' => 'o'
    'o' => 'u'
    'u' => 'a'
    else => letter
  }
}

fn letter_after(letter: Char) -> Char {
  if letter is 'a'..='y' { Char(u8(letter) + 1) } else { 'a' }
}

pub fn Question.is_true_of(self, word: Str) -> Bool {
  letters = word.char_list()
  match self {
    :longer_than(length) => letters.size > length
    :has_length(length) => letters.size == length
    :starts_with(letter) => letters.first() == letter
    :ends_with(letter) => letters.last() == letter
    :contains(letter) => letters.has(letter)
    :starts_a_to_m => letters.first() is some('a'..='m')
  }
}
