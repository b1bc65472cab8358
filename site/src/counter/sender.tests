import test_tabs { css }
import ../playing { field, launch, open_muted, open_on, play, slip }

test "the form sends the shortest, the longest and unusual words, in any letters" with test_tabs {
  (typed, sent) = each(("I", "I"), ("dRaWeR", "DRAWER"), ("  ADZE\t", "ADZE"))
  tab = open_muted("/")
  play(tab, typed)
  expect slip(tab).starts_with("you sent | {sent} | ")

  // A limit on the field would cut a word short before the counter had read it.
  expect tab.attribute(css("#word"), "maxlength") is none
}

test "a phone that's on its side puts its keyboard away when a word is sent" with test_tabs {
  tab = open_on(:phone_on_its_side, "/")
  launch(tab, "rats")
  expect not tab.is_focused(field)
}

test "in a narrow window, the next word can be typed straight away" with test_tabs {
  tab = open_on(:narrow_window, "/")
  launch(tab, "rats")
  expect tab.is_focused(field)
}
