expect Change.clip_first.apply("train") == "rain"
expect Change.clip_last.apply("train") == "trai"
expect Change.clip_first.apply("a") == ""
expect Change.reverse.apply("drawer") == "reward"
expect Change.replace('a', 'o').apply("avocado") == "ovocodo"
expect Change.trade('a', 'o').apply("avocado") == "ovacoda"
expect Change.replace('a', 'o').apply("tube") == "tube"
expect Change.next_vowel.apply("sequoia") == "siqauoe"
expect Change.next_vowel.apply("myth") == "myth"
expect Change.next_initial.apply("bob") == "cob"
expect Change.next_initial.apply("yap") == "zap"
expect Change.next_initial.apply("zap") == "aap"

fn passes(question: Question, words: Str) -> Text {
  words.words().list().filter(word => question.is_true_of(word)).join(" ")
}

expect passes(:longer_than(4), "tub tube tubes") == "tubes"
expect passes(:has_length(4), "tub tube tubes") == "tube"
expect passes(:starts_with('s'), "star rats mist") == "star"
expect passes(:ends_with('s'), "star rats mist") == "rats"
expect passes(:contains('s'), "star rats mist tube") == "star rats mist"
expect passes(:starts_a_to_m, "ant moth newt zebra") == "ant moth"
