import test_tabs { BrowserTab, becomes_true, css, open_tab, wait }
import ./playing { field, launch, open_muted, orders, play, slip, verdict }

with test_tabs

test "the right word fills an order, and only that one" {
  tab = open_muted("/")
  expect orders(tab) == ["Miss Pym wants RAIN", "Mr. Okoro wants STAR"]
  play(tab, "Rats ")
  expect slip(tab) == "you sent | RATS | ends in S? | yes | reverse | STAR"
  expect verdict(tab) == "Delivered! Mr. Okoro got STAR. No other word would have done."
  expect orders(tab) == ["Miss Pym wants RAIN", "Mr. Okoro has STAR, from RATS"]
  expect tab.texts(css(".room.filled.pleased .wanted")) == ["STAR"]
  expect tab.value(field) == ""
}

test "any word that delivers the order is accepted" {
  tab = open_muted("/")
  word = each("TRAIN", "BRAIN", "DRAIN", "GRAIN")
  play(tab, word)
  expect orders(tab)[0] == "Miss Pym has RAIN, from {word}"
}

test "the wrong word puzzles the clerk that it reaches" {
  tab = open_muted("/")
  play(tab, "plane")
  expect verdict(tab) == "Miss Pym got LANE, but asked for RAIN."
  expect tab.texts(css(".room.puzzled .name")) == ["Miss Pym"]
  expect orders(tab) == ["Miss Pym wants RAIN", "Mr. Okoro wants STAR"]
}

test "a canister bursts where its contents stop being a word" {
  tab = open_muted("/?floor=3")
  play(tab, "tube")
  expect slip(tab) == "you sent | TUBE | reverse | EBUT"
  expect verdict(tab) == "Pop! EBUT isn’t a word here, so the canister burst."
}

test "a canister bursts when its only letter is clipped" {
  tab = open_muted("/")
  play(tab, "a")
  expect verdict(tab) == "Pop! There wasn’t a letter left, so the canister burst."
}

test "a junction is asked about the word as it is by then" {
  tab = open_muted("/?floor=5")

  // OPEN has an O, but not once it's been clipped.
  play(tab, "open")
  expect slip(tab)
    == "you sent | OPEN | clip first | PEN | contains O? | no | starts with A–M? | no | next vowel | PIN"
}

test "a word that isn't listed is kept in the field, and isn't sent" {
  tab = open_muted("/")
  launch(tab, "zrain")
  expect tab.texts(css("#complaint")) == ["ZRAIN isn’t in the office dictionary."]
  expect tab.value(field) == "zrain" and slip(tab) == ""
  tab.type(field, "train")
  expect tab.texts(css("#complaint")).join("") == ""
}

test "deliveries outlast a reload, and belong to their own floor" {
  tab = open_muted("/")
  play(tab, "rats")
  tab.reload()
  expect orders(tab)[1] == "Mr. Okoro has STAR, from RATS"
  tab.visit("/?floor=12")
  expect orders(tab)[3] == "Ms. Voss wants STAR"
  expect tab.count(css(".recent")) == 0
}

test "an earlier word can be sent again" {
  tab = open_muted("/")
  play(tab, "pots")
  play(tab, "plane")
  expect tab.texts(css(".recent button")) == ["PLANE", "POTS"]
  tab.click("POTS")
  expect slip(tab).starts_with("you sent | POTS")
}

test "Send again lists the seven newest words, and a word that's sent again keeps its place" {
  tab = open_muted("/?floor=1")
  for word in ["HOUSE", "MOUSE", "POTS", "TOPS", "PLANE", "TUBE", "WOLF", "SHIP"] {
    play(tab, word)
  }

  newest: List<Text> = ["SHIP", "WOLF", "TUBE", "PLANE", "TOPS", "POTS", "MOUSE"]
  expect tab.texts(css(".recent button")) == newest
  tab.click("POTS")
  tab.click("Skip ahead")
  expect tab.texts(css(".recent button")) == newest
  play(tab, "HOUSE")
  expect tab.texts(css(".recent button")) == newest
}

fn letters_in_view(tab: BrowserTab) -> Text { tab.texts(css(".letters .tile")).join("") }

test "the word is in view all the way, and nothing is given away before it lands" {
  tab = open_muted("/?floor=3")
  launch(tab, "stink")
  var seen = List<Text>()
  while tab.is_visible("Skip ahead") {
    expect verdict(tab) == "" and orders(tab)[0].ends_with("wants KNOTS")
    if tab.count(css(".canister")) == 1 and seen.last() != letters_in_view(tab) {
      seen.push(letters_in_view(tab))
    }

    wait(100ms)
  }

  expect seen == ["STINK", "KNITS", "KNOTS"]
  expect orders(tab)[0].ends_with("has KNOTS, from STINK")
  expect tab.texts(css(".label")) == ["KNITS", "KNOTS"]
  expect tab.count(css(".trail")) == 4
}

test "the burst is drawn at the station that spoiled the word" {
  tab = open_muted("/?floor=3")

  // WOLF is reversed to FLOW, and the lower station turns that into FLUW.
  launch(tab, "wolf")
  expect becomes_true(6s, () => tab.count(css(".blast")) == 1)
  expect tab.attribute(css("g:has(> .blast)"), "transform") == "translate(600.0 400.0)"
  wait(1s)
  expect tab.texts(css(".label.torn")) == ["FLUW"] and tab.count(css(".blast")) == 0
}

test "a second word can be sent while the first is on its way" {
  tab = open_muted("/")
  launch(tab, "rats")
  wait(500ms)
  launch(tab, "train")
  expect orders(tab) == ["Miss Pym wants RAIN", "Mr. Okoro has STAR, from RATS"]
  wait(6s)
  expect orders(tab) == ["Miss Pym has RAIN, from TRAIN", "Mr. Okoro has STAR, from RATS"]
}

test "pressing Enter twice sends once, with no complaint" {
  tab = open_muted("/")
  launch(tab, "rats")
  tab.press("enter")
  expect tab.texts(css("#complaint")).join("") == "" and tab.is_visible("Skip ahead")
  wait(6s)
  tab.press("enter")
  expect tab.texts(css("#complaint")) == ["Type a word first."]
}

test "a reload in mid-flight loses nothing" {
  tab = open_muted("/")
  launch(tab, "rats")
  wait(500ms)
  tab.reload()
  expect orders(tab)[1] == "Mr. Okoro has STAR, from RATS"
}

test "the trail runs along the tubes that the canister took" {
  tab = open_muted("/")
  play(tab, "train")

  // It goes from the inlet to the junction, down to the clipper, and up to Miss Pym.
  for (from, to) in [
    ("60.0 248.0", "240.0 248.0"), ("240.0 248.0", "420.0 400.0"), ("420.0 400.0", "960.0 96.0"),
  ] {
    expect tab.count(css(".trail[d^='M{from}'][d$='L{to}']")) == 1
  }

  expect tab.count(css(".trail")) == 3
}

test "a delivery, a miss and a burst all play out with the sound on" {
  set_time_limit(120s)
  tab = open_tab("/")
  tab.set_frame_rate(10)
  for (word, told) in [("rats", "Delivered!"), ("pots", "Mr. Okoro got STOP"), ("tube", "Pop!")] {
    launch(tab, word)
    wait(5s)
    expect verdict(tab).starts_with(told)
  }
}

test "a damaged save doesn't stop play" {
  tab = open_muted("/")
  tab.store(
    :local,
    "meddling-tubes",
    each("nonsense", `{"logbooks":{"Floor 1":{"sent":["STAR",""],"hinted_desks":[7,0,0,0,0]}}}`),
  )
  tab.reload()
  expect orders(tab) == ["Miss Pym wants RAIN", "Mr. Okoro wants STAR"]
  play(tab, "rats")
  expect orders(tab)[1] == "Mr. Okoro has STAR, from RATS"
}

test "the page survives random clicking and typing in mid-flight" {
  set_time_limit(120s)
  tab = open_muted(each("/", "/?floor=6"))
  launch(tab, "share")
  tab.run_random_steps(60)
}
