// Fits a plan with random machines, chosen so that plenty of words get through them.
import random { Rng }
import ../rules/dictionary { all_words, is_everyday }
import ../rules/spelling { Change, Letter, Question }
import ./plan { Fitting, Plan, Tube }

// This many are tried at each site, unless a good one turns up sooner.
const auditions = 8

// Letters that often make another word when they take each other's place.
const letter_pairs: List<(Letter, Letter)> = [
  ('a', 'e'), ('a', 'i'), ('a', 'o'), ('a', 'u'), ('e', 'i'), ('e', 'o'), ('i', 'o'), ('i', 'u'),
  ('o', 'u'), ('l', 'r'), ('n', 't'), ('d', 't'), ('p', 't'), ('m', 'n'), ('b', 'p'), ('r', 't'),
  ('l', 'n'),
]

const common_letters: List<Letter> = ['a', 'e', 'i', 'o', 'l', 'r', 't']
const common_initials: List<Letter> = ['b', 'c', 'p', 's', 't']
const common_endings: List<Letter> = ['d', 'e', 's', 't']

// Works down the plan with a pool of everyday words, so that each machine is chosen to suit the
// words that will reach it.
pub fn random_fittings(plan: Plan, edit rng: Rng) -> List<Fitting> {
  var pools = List.filled(plan.sites.size, List<Text>()), fittings = List<Fitting>()
  for word in all_words() {
    if is_everyday(word) { pools[0].push(word) }
  }

  for index, site in plan.sites {
    pool = replace(edit pools[index], [])
    match site.exits {
      :onward(tube) => {
        doubles_back = tube.to is :machine(next) and next <= index
        change = choose_change(pool, doubles_back, fittings, edit rng)
        fittings.push(:station(change))
        pour(edit pools, tube, survivors(pool, change))
      }
      :fork(yes, no) => {
        question = choose_question(pool, edit rng)
        fittings.push(:junction(question))
        pour(edit pools, yes, pool.filter(word => question.is_true_of(word)))
        pour(edit pools, no, pool.filter(word => not question.is_true_of(word)))
      }
    }
  }

  fittings
}

fn pour(edit pools: List<List<Text>>, tube: Tube, take words: List<Text>) {
  if tube.to is :machine(next) { pools[next].append(words) }
}

// Only a station that clips may double back. Otherwise, one that's new to the floor is preferred.
fn choose_change(pool: [Text], doubles_back: Bool, fitted: [Fitting], edit rng: Rng) -> Change {
  if doubles_back { return pick<Change>([:clip_first, :clip_last], edit rng) }

  var best = (Change.clip_first, 0)
  for _ in 0..auditions {
    change = random_change(edit rng)
    score = survivors(pool, change).size / (1 + 3 * fitted.count(it => it == :station(change)))
    if score >= 30 { return change }
    if score > best.1 { best = (change, score) }
  }

  best.0
}

fn survivors(pool: [Text], change: Change) -> List<Text> {
  pool.filter_map(word => {
    changed = change.apply(word)
    if is_everyday(changed) and is_real_meddling(word, changed) { changed } else { none }
  })
}

// It's no puzzle if a station does nothing to a word, or only takes the S off a plural.
pub fn is_real_meddling(before: Str, after: Str) -> Bool {
  before != after and before.strip_suffix("s") != after
}

// A junction should send a fair share of the words each way.
fn choose_question(pool: [Text], edit rng: Rng) -> Question {
  var best = (Question.starts_a_to_m, 0)
  for _ in 0..auditions {
    question = random_question(edit rng)
    passed = pool.count(word => question.is_true_of(word))
    fewer = min(passed, pool.size - passed)
    if fewer * 5 >= pool.size { return question }
    if fewer > best.1 { best = (question, fewer) }
  }

  best.0
}

fn random_change(edit rng: Rng) -> Change {
  (one, other) = pick(letter_pairs, edit rng)
  replacement: Change = if rng.chance(0.5) { :replace(one, other) } else { :replace(other, one) }
  pick<Change>(
    [
      :clip_first,
      :clip_last,
      :reverse,
      :next_vowel,
      :next_initial,
      :trade(one, other),
      replacement,
    ],
    edit rng,
  )
}

fn random_question(edit rng: Rng) -> Question {
  match rng.below(7) {
    0 => :longer_than(rng.between(3, 5))
    1 => :has_length(rng.between(3, 5))
    2 => :starts_with(pick(common_initials, edit rng))
    3 => :ends_with(pick(common_endings, edit rng))
    4 => :starts_a_to_m
    else => :contains(pick(common_letters, edit rng))
  }
}

fn pick<T: Copy>(choices: [T], edit rng: Rng) -> T { choices[rng.below(choices.size)] }
