import test_tabs { css, open_tab }

with test_tabs

test "the first floor shows its machines, and what each desk wants" {
  tab = open_tab("/")
  expect tab.texts(css(".junction text")) == ["ends in", "S?"]
  expect tab.texts(css(".station .plate")) == ["reverse", "clip first"]
  expect tab.texts(css(".room .name")) == ["Miss Pym", "Mr. Okoro"]
  expect tab.texts(css(".room .wanted")) == ["RAIN", "STAR"]
}

test "every sign on the busiest floor says what its machine does" {
  tab = open_tab("/?floor=12")
  expect tab.texts(css(".junction text")).join(" ")
    == "starts with S? longer than 4? contains O? starts with A–M?"
  expect tab.texts(css(".station .plate")).join(", ")
    == "next vowel, clip last, clip first, trade, bump first, next vowel, replace, reverse"
  expect tab.texts(css(".station .letter")) == ["I", "O", "B", "P"]
}

test "on a laptop, the busiest floor needs no scrolling" {
  tab = open_tab("/?floor=12")
  (width, height) = each((1280, 720), (1366, 650))
  tab.resize(width, height)
  expect tab.bounding_box(css(".office")).height <= F64(height)
  expect not tab.overflows_horizontally(css("html"))
}

test "the tubes are described in words too" {
  expect open_tab("/?floor=2").texts(css("section.sr-only li")) == [
    "Machine 1 asks: Does it contain the letter A? Yes leads to machine 2, and no to machine 3.",
    "Machine 2 will turn every A into O, and leads to Mr. Grubb.",
    "Machine 3 asks: Does it have more than 4 letters? Yes leads to machine 4, and no to machine 5.",
    "Machine 4 will clip off the last letter, and leads to Mrs. Rao.",
    "Machine 5 will move the first letter one on in the alphabet, and leads to Ms. Voss.",
  ]
}
