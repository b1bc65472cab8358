import test_tabs { css }
import ../playing { open_muted, play, slip }

test "the form sends the shortest, the longest and unusual words, in any letters" with test_tabs {
  (typed, sent) = each(("I", "I"), ("dRaWeR", "DRAWER"), ("  ADZE\t", "ADZE"))
  tab = open_muted("/")
  play(tab, typed)
  expect slip(tab).starts_with("you sent | {sent} | ")

  // A limit on the field would cut a word short before the counter had read it.
  expect tab.attribute(css("#word"), "maxlength") is none
}
