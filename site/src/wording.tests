// These are what the tooltips, the help and a screen reader say of each kind of machine.
test deed {
  :clip_first        => "clip off the first letter"
  :clip_last         => "clip off the last letter"
  :reverse           => "reverse the word"
  :replace('b', 'p') => "turn every B into P"
  :trade('l', 'r')   => "turn every L into R, and every R into L"
  :next_vowel        => "move every vowel on: A to E, E to I, I to O, O to U, U to A"
  :next_initial      => "move the first letter one on in the alphabet"
}

test asked {
  :longer_than(4)   => "Does it have more than 4 letters?"
  :has_length(3)    => "Does it have exactly 3 letters?"
  :starts_with('s') => "Does it start with S?"
  :ends_with('d')   => "Does it end in D?"
  :contains('o')    => "Does it contain the letter O?"
  :starts_a_to_m    => "Does it start with a letter from A to M?"
}
