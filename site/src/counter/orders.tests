import random
import test_tabs { css, open_tab, wait }
import ../playing {
  Device, Press, hints, launch, open_muted, open_on, orders, play, press, stars, verdict,
}
import ../saving { saved_logbook }

with test_tabs

test "hints show more and more of an answer, and then run out" {
  tab = open_muted("/")
  expect hints(tab).is_empty()
  for expected in ["Try T _ _ _ _", "Try TRA _ _", "Try TRAIN"] {
    tab.click("Hint for Miss Pym")
    expect hints(tab) == [expected]
    wait(1s)
  }

  expect tab.is_disabled("Hint for Miss Pym") and not tab.is_disabled("Hint for Mr. Okoro")
}

test "a hint costs its own order a star, even after a reload, and a miss costs nothing" {
  tab = open_muted("/")
  tab.click("Hint for Miss Pym")
  tab.reload()
  play(tab, "pots")
  play(tab, "rats")
  play(tab, "brain")
  expect stars(tab) == ["★★☆", "★★★"]
  expect hints(tab).is_empty()
}

test "a double click on Hint costs one star" {
  tab = open_muted("/?floor=1")
  tab.double_click("Hint for Miss Pym")
  expect hints(tab) == ["Try T _ _ _ _"]
  tab.reload()
  expect hints(tab) == ["Try T _ _ _ _"]
  play(tab, "train")
  expect stars(tab) == ["★★☆"]
}

test "Enter takes one hint, however long it's held" {
  tab = open_muted("/?floor=1")
  tab.focus("Hint for Miss Pym")
  tab.key_down("enter")
  for _ in 0..4 {
    wait(600ms)
    tab.key_repeat("enter")
  }

  tab.key_up("enter")
  expect hints(tab) == ["Try T _ _ _ _"]
}

test "one order's hint doesn't hold up another's" {
  tab = open_muted("/?floor=1")
  tab.click("Hint for Miss Pym")
  wait(100ms)
  tab.click("Hint for Mr. Okoro")
  expect hints(tab) == ["Try T _ _ _ _", "Try R _ _ _"]
  expect tab.count(css(`.hinted[d$="L960.0 400.0"]`)) == 1
}

// These all press the button, as sliding off it doesn't.
const presses: List<Press> = [:click, :tap, :enter, :space]

test "a press takes a hint just when its order has had none for half a second" {
  set_time_limit(120s)
  var rng = random.new(each(1..=12))
  tab = open_muted("/?floor=1")
  names = [["Miss Pym", "Mr. Okoro"], ["Mrs. Rao", "Mr. Grubb"]]
  var floor = 0, now = 0ms, taken_at: List<List<List<Duration>>> = [[[], []], [[], []]]
  for _ in 0..24 {
    if rng.chance(0.2) {
      tab.click(["Up a floor", "Down a floor"][floor])
      floor = 1 - floor
    }

    (desk, gap) = (rng.below(2), [0ms, 1ms, 125ms, 249ms, 250ms][rng.below(5)])
    wait(gap)
    now += gap
    edit times = taken_at[floor][desk]
    if times.size == 3 { continue }
    press(tab, presses[rng.below(presses.size)], "Hint for {names[floor][desk]}")
    if times.all(time => now - time >= 500ms) { times.push(now) }
    logbook = saved_logbook(tab, :day(floor + 1))
    expect [logbook.hints(0), logbook.hints(1)] == taken_at[floor].map(taken => taken.size)
  }
}

test "on every device, two presses at one spot cost one star, though the first moves the list" {
  set_time_limit(120s)
  device = each(Device.all)
  tab = open_on(device, "/?floor=12")
  for desk, name in ["Mr. Okoro", "Mrs. Rao", "Mr. Grubb", "Ms. Voss"] {
    tab.double_click("Hint for {name}")
    expect hints(tab).size == desk + 1
  }

  expect hints(tab) == ["Try C _ _ _ _", "Try W _ _ _ _", "Try B _ _ _", "Try R _ _ _"]
}

test "a hint marks the way to its desk until the order is filled" {
  tab = open_muted("/")
  tab.click("Hint for Mr. Okoro")
  expect tab.count(css(".hinted")) == 3

  // Mr. Okoro's tube ends at the lower room.
  expect tab.count(css(`.hinted[d$="L960.0 400.0"]`)) == 1
  play(tab, "rats")
  expect tab.count(css(".hinted")) == 0
}

test "no star can be spent while the answer is on its way" {
  tab = open_muted("/")
  launch(tab, "rats")
  expect tab.is_disabled("Hint for Mr. Okoro")
}

test "a delivery names the other words that would have done" {
  tab = open_muted("/")
  play(tab, "drain")
  expect verdict(tab) == "Delivered! Miss Pym got RAIN. BRAIN, GRAIN or TRAIN would have done too."
  tab.visit("/?floor=5")
  play(tab, "closes")
  expect verdict(tab).ends_with("got LOSE. CLOSER would have done too.")
}

test "whichever answer is sent, the slip names all the rest and not that one" {
  (sent, rest) = each(
    ("aware", "SCARE, SHARE, SPARE or STARE"),
    ("share", "AWARE, SCARE, SPARE or STARE"),
    ("stare", "AWARE, SCARE, SHARE or SPARE"),
  )
  tab = open_muted("/?floor=6")
  play(tab, sent)
  expect verdict(tab) == "Delivered! Mr. Grubb got ERA. {rest} would have done too."
}

test "a second answer is delivered too, and the order stays credited to the first" {
  tab = open_muted("/?floor=1")
  for word in ["TRAIN", "BRAIN"] { play(tab, word) }
  expect verdict(tab) == "Delivered! Miss Pym got RAIN. DRAIN, GRAIN or TRAIN would have done too."
  expect orders(tab)[0] == "Miss Pym has RAIN, from TRAIN" and stars(tab) == ["★★★"]
}
