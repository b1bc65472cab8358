import test_tabs { css, open_tab }

with test_tabs

test "the first floor shows its machines, and what each desk wants" {
  tab = open_tab("/")
  expect tab.texts(css(".junction text")) == ["ends in", "S?"]
  expect tab.texts(css(".station .plate")) == ["reverse", "clip first"]
  expect tab.texts(css(".room .name")) == ["Miss Pym", "Mr. Okoro"]
  expect tab.texts(css(".room .wanted")) == ["RAIN", "STAR"]
}

test "a junction's yes and no are on the tubes that they belong to" {
  tab = open_tab("/")

  // Words that end in S go up to be reversed, and the rest go down.
  expect tab.attribute(css(".exit.yes"), "transform") == "translate(240.0 198.0)"
  expect tab.attribute(css(".exit.no"), "transform") == "translate(240.0 298.0)"
}

test "every sign on the busiest floor says what its machine does" {
  tab = open_tab("/?floor=12")
  expect tab.texts(css(".junction text")).join(" ")
    == "starts with S? longer than 4? contains O? starts with A–M?"
  expect tab.texts(css(".station .plate")).join(", ")
    == "next vowel, clip last, clip first, trade, bump first, next vowel, replace, reverse"
  expect tab.texts(css(".station .letter")) == ["I", "O", "B", "P"]
}
