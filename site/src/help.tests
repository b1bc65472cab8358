import test_tabs { css, open_tab }
import ./rules/dictionary

test "the help shows each station at work, and Escape closes it" with test_tabs {
  tab = open_tab("/")
  tab.click("How to play")
  expect tab.texts(css("figcaption b")) == [
    "PLATE → LATE", "PLANE → PLAN", "WOLF → FLOW", "SHIP → SHOP", "LAIR → RAIL", "BAG → BEG",
    "BOAT → COAT",
  ]
  tab.press("escape")
  expect tab.count(css("dialog")) == 0
}

test "each example is one that the tubes would let through" {
  for (change, word) in examples {
    expect dictionary.is_listed(word) and dictionary.is_listed(change.apply(word))
  }
}

test "the help explains notes, and what a tick doesn't tell" with test_tabs {
  tab = open_tab("/")
  tab.click("How to play")
  expect tab.has_text(css("dialog"), "Choose any machine to pencil a note on it")
  expect tab.has_text(
    css("dialog"),
    "A tick doesn’t tell you whether any starting word can get there.",
  )
}
