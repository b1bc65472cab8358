// What a station can do to a word, and what a junction can ask about one.

pub type Letter = Char where 'a' <= it <= 'z'

pub type Change =
  | clip_first
  | clip_last
  | reverse
  | replace(Letter, Letter)  // Every one of the first letter becomes the second.
  | trade(Letter, Letter)    // Each of the two letters becomes the other.
  | next_vowel               // Every vowel moves on, from A through E, I, O and U back to A.
  | next_initial             // The first letter moves on through the alphabet, and Z becomes A.

pub type Question =
  | longer_than(Int)
  | has_length(Int)
  | starts_with(Letter)
  | ends_with(Letter)
  | contains(Letter)
  | starts_a_to_m

// The specs below say what the signs promise a player, a letter at a time. They share no helper
// with the code, so that one slip can't change both.
const vowel_wheel: [Char; 6] = ['a', 'e', 'i', 'o', 'u', 'a']

const alphabet_wheel: [Char; 27] = [
  'a', 'b', 'c', 'd', 'e', 'f', 'g', 'h', 'i', 'j', 'k', 'l', 'm', 'n', 'o', 'p', 'q', 'r', 's',
  't', 'u', 'v', 'w', 'x', 'y', 'z', 'a',
]

spec fn turns(wheel: [Char], was: Char, now: Char) -> Bool {
  every i in 1..wheel.size {
    if was == wheel[i - 1] { now == wheel[i] }
  }
}

spec fn is_respelled(change: Change, was: [Char], now: [Char]) -> Bool {
  if was.is_empty() { return now.is_empty() }

  match change {
    :clip_first => was == [was[0]] + now
    :clip_last => was == now + [was[was.size - 1]]
    :reverse => now.size == was.size and every i, letter in was { now[was.size - 1 - i] == letter }
    :replace(from, to) => now.size == was.size and every i, letter in was {
      if letter == from { now[i] == to } else { now[i] == letter }
    }
    :trade(one, other) => now.size == was.size and every i, letter in was {
      (if letter == one { now[i] == other })
        and (if letter == other { now[i] == one })
        and (if letter != one and letter != other { now[i] == letter })
    }
    :next_vowel => now.size == was.size and every i, letter in was {
      if letter is 'a' | 'e' | 'i' | 'o' | 'u' {
        turns(vowel_wheel, letter, now[i])
      } else {
        now[i] == letter
      }
    }
    :next_initial =>
      now.size == was.size and turns(alphabet_wheel, was[0], now[0]) and now[1..] == was[1..]
  }
}

spec fn is_answered_yes(question: Question, letters: [Char]) -> Bool {
  match question {
    :longer_than(length) => letters.size >= length + 1
    :has_length(length) => letters.size == length
    :starts_with(letter) => letters.size > 0 and letters[0] == letter
    :ends_with(letter) => letters.size > 0 and letters[letters.size - 1] == letter
    :contains(letter) => any i in 0..letters.size { letters[i] == letter }
    :starts_a_to_m => letters.size > 0 and 'a' <= letters[0] < 'n'
  }
}

// The result need not be a word.
pub fn Change.apply(self, word: Str) -> Text {
  claim is_respelled(self, word.char_list(), result.char_list())

  // No station makes a word too long for its canister, or puts in something that isn't a letter.
  claim result.char_list().size <= word.char_list().size
  claim if every letter in word.char_list() { 'a' <= letter <= 'z' } {
    every letter in result.char_list() { 'a' <= letter <= 'z' }
  }

  Text.from_chars(@respell(word.char_list()))
}

fn Change.respell(self, letters: [Char]) -> List<Char> {
  claim result.size
    == if self is :clip_first | :clip_last { max(letters.size - 1, 0) } else { letters.size }

  [first, ..] = letters else return []
  match self {
    :clip_first => letters[1..]
    :clip_last => letters[..letters.size - 1]
    :reverse => letters.reversed()
    :replace(from, to) => letters.map(letter => if letter == from { to } else { letter })
    :trade(one, other) => letters.map(letter => traded(letter, one, other))
    :next_vowel => letters.map(vowel_after)
    :next_initial => [letter_after(first)] + letters[1..]
  }
}

fn traded(letter: Char, one: Char, other: Char) -> Char {
  if letter == one { other } else if letter == other { one } else { letter }
}

fn vowel_after(letter: Char) -> Char {
  match letter {
    'a' => 'e'
    'e' => 'i'
    'i' => 'o'
    'o' => 'u'
    'u' => 'a'
    else => letter
  }
}

fn letter_after(letter: Char) -> Char {
  if letter is 'a'..='y' { Char(u8(letter) + 1) } else { 'a' }
}

pub fn Question.is_true_of(self, word: Str) -> Bool {
  claim result == is_answered_yes(self, word.char_list())

  letters = word.char_list()
  match self {
    :longer_than(length) => letters.size > length
    :has_length(length) => letters.size == length
    :starts_with(letter) => letters.first() == letter
    :ends_with(letter) => letters.last() == letter
    :contains(letter) => letters.has(letter)
    :starts_a_to_m => letters.first() is some('a'..='m')
  }
}
