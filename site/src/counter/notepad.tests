import test_tabs { BrowserTab, css, role, wait }
import ../playing {
  field, launch, machine, notes, open_muted, open_on, orders, play, sentences, slip, stars, write,
  write_on,
}

with test_tabs

fn rule(tab: BrowserTab) -> List<Text> { tab.texts(css("#rule")) }

fn complaint(tab: BrowserTab) -> Text { tab.texts(css(".notepad [role=alert]")).join("") }

test "choosing a machine opens its notepad, with its rule, in place of any other" {
  tab = open_muted("/?floor=12")
  expect rule(tab).is_empty()
  tab.click("Machine 7, trade")
  expect rule(tab) == ["Machine 7 will turn every I into O, and every O into I."]
  expect tab.is_focused("Word going in")
  write(tab, "hops")
  tab.type("Word going in", "half")

  tab.click("Machine 6, contains O?")
  expect rule(tab) == ["Machine 6 asks: Does it contain the letter O?"]
  expect notes(tab).is_empty() and tab.value("Word going in") == ""
  expect tab.name_of(css(".machine[aria-expanded=true]")) == "Machine 6, contains O?"
}

test "a notepad can be opened and shut by keyboard, and the focus goes back to its machine" {
  tab = open_on(:laptop, "/?floor=1")
  tab.focus(machine(1))
  tab.press("tab")
  tab.press(each("enter", "space"))
  expect rule(tab) == ["Machine 2 will reverse the word."] and complaint(tab) == ""
  expect tab.is_focused("Word going in") and tab.value("Word going in") == ""
  if each(true, false) { tab.press("escape") } else { tab.press_in("Close", "enter") }
  expect rule(tab).is_empty() and tab.is_focused(machine(2))
}

test "Escape shuts the notepad at once, even while the pointer rests on a machine" {
  tab = open_on(:laptop, "/?floor=1")

  // Measuring moves the test to Chromium, which knows what's under the pointer.
  expect tab.bounding_box(machine(2)).width > 0.0
  tab.hover(machine(2))
  wait(1s)
  expect tab.texts(role(:tooltip)) == ["This will reverse the word."]
  tab.click(machine(2))
  tab.hover(machine(each(1, 2, 3)))
  wait(1s)
  tab.press("escape")
  expect rule(tab).is_empty()
}

test "sending a word shuts the notepad, and so does leaving the floor" {
  tab = open_muted("/?floor=12")
  tab.click(machine(12))
  launch(tab, "zzz")
  expect rule(tab).size == 1
  play(tab, "house")
  expect rule(tab).is_empty()

  tab.click(machine(12))
  tab.click("HOUSE")
  expect rule(tab).is_empty()

  // The floor below has no twelfth machine.
  tab.click(machine(12))
  tab.click("Down a floor")
  expect rule(tab).is_empty()
  tab.back()
  expect rule(tab).is_empty()
}

test "a note that wouldn't deliver is crossed, and the notepad says why" {
  tab = open_muted("/?floor=12")
  (number, note, sentence) = each(
    (7, "HIPS", "From here, HIPS reaches Mr. Okoro as HOPS, not HIPS."),
    (1, "HOUSE", "From here, HOUSE bursts as HUASI."),
    (12, "DNOP", "DNOP isn’t a word here."),
    (7, "RUNG", "From here, RUNG reaches Mr. Okoro as RUNG, not HIPS."),
  )
  write_on(tab, number, note)
  expect notes(tab) == ["{note} crossed"] and sentences(tab) == [sentence]
}

test "a note that would deliver is ticked, even if no canister can bring it there" {
  tab = open_muted("/?floor=12")
  (number, note, sentence) = each(
    (6, "RUNG", "From here, RUNG reaches Mrs. Rao as SUNG."),
    (5, "SHOPS", "From here, SHOPS reaches Mr. Okoro as HIPS."),
  )
  write_on(tab, number, note)
  expect notes(tab) == ["{note} ticked"] and sentences(tab) == [sentence]
}

test "what isn't a note is refused with the reason, and stays in the field" {
  tab = open_muted("/?floor=12")
  (typed, reason) = each(
    ("", "Type a note first."),
    ("HOP5", "Use only letters from A to Z, or ?."),
    ("CHOPPED", "A note has 6 letters at most."),
  )
  write_on(tab, 12, typed)
  expect complaint(tab) == reason and notes(tab).is_empty()
  expect tab.value("Word going in") == typed and tab.attribute(css("#note"), "maxlength") is none
}

test "a machine keeps four notes, newest first, and refuses a fifth until one is erased" {
  tab = open_muted("/?floor=6")
  for note in ["HARE", "SHARE", "TRIP", "A"] { write_on(tab, 3, note) }
  expect sentences(tab) == [
    "From here, A bursts with no letters left.",
    "From here, TRIP reaches Ms. Voss as SIP.",
    "From here, SHARE reaches Mr. Grubb as ERA.",
    "From here, HARE reaches Mr. Grubb as ERA.",
  ]

  write(tab, "BALL")
  expect complaint(tab) == "A machine keeps 4 notes. Erase one first."
  write(tab, "hare")
  expect notes(tab) == ["HARE ticked", "A crossed", "TRIP ticked", "SHARE ticked"]
  tab.click("Erase HARE")
  write(tab, "BALL")
  expect notes(tab) == ["BALL crossed", "A crossed", "TRIP ticked", "SHARE ticked"]
  expect sentences(tab)[0] == "From here, BALL bursts as LLA." and complaint(tab) == ""
}

test "a double click on Erase erases one note" {
  tab = open_on(:laptop, "/?floor=1")
  for note in ["rats", "pots", "tops"] { write_on(tab, 2, note) }
  tab.double_click("Erase TOPS")
  expect notes(tab) == ["POTS crossed", "RATS ticked"]
}

fn buttons(tab: BrowserTab) -> List<Text> { tab.texts(css("#notes button")) }

test "an order is worked out backward in notes, and only sending the last one fills it" {
  tab = open_muted("/?floor=12")
  steps = [(7, "HOPS"), (5, "CHOPS"), (1, "CHIPS")]
  for (number, note) in steps {
    write_on(tab, number, note.lower_ascii())
    expect notes(tab) == ["{note} ticked"]
    expect buttons(tab).has("Send") == (number == 1)
  }

  expect sentences(tab) == ["From here, CHIPS reaches Mr. Okoro as HIPS."]
  expect orders(tab)[0] == "Mr. Okoro wants HIPS" and slip(tab) == ""
  expect tab.count(css(".hinted, .trail, .recent")) == 0

  tab.click("Send CHIPS")
  expect rule(tab).is_empty() and tab.count(css(".canister")) == 1 and tab.is_focused(field)
  tab.click("Skip ahead")
  expect orders(tab)[0] == "Mr. Okoro has HIPS, from CHIPS"
  expect stars(tab) == ["★★★"]
  expect tab.texts(css(".recent button")) == ["CHIPS"]
  for (number, note) in steps {
    tab.click(machine(number))
    expect notes(tab) == ["{note} ticked"]
  }
}

test "on the first machine, any listed word has Send, even a crossed one" {
  tab = open_muted("/?floor=12")
  for note in ["dnop", "house", "ch?ps"] { write_on(tab, 1, note) }
  expect buttons(tab) == ["Look up", "Erase", "Send", "Erase", "Erase"]
  tab.click("Send HOUSE")
  expect slip(tab) == "you sent | HOUSE"
}

test "a note with a gap has no mark or sentence, and opens the dictionary on its pattern" {
  tab = open_on(:laptop, "/?floor=12")
  write_on(tab, 5, "?HOPS")
  expect notes(tab) == ["?HOPS"] and sentences(tab).is_empty()
  tab.click("Look up ?HOPS")
  expect tab.texts(css("dialog li")) == ["CHOPS", "SHOPS", "WHOPS"]
  if each(true, false) { tab.press("escape") } else { tab.click(css("dialog [aria-label=Close]")) }
  expect tab.count(css("dialog")) == 0 and tab.is_focused("Look up ?HOPS")
  expect rule(tab) == ["Machine 5 will clip off the first letter."]
  write(tab, "CHOPS")
  expect notes(tab) == ["CHOPS ticked", "?HOPS"]
}

fn announced(tab: BrowserTab) -> Text { tab.texts(css(".notepad [role=status]")).join("") }

test "a screen reader hears a new note's sentence once, and no older one" {
  (tab, other) = (open_muted("/?floor=1"), open_muted("/?floor=1"))
  other.click(machine(2))
  write_on(tab, 2, "pots")
  write(tab, "rats")
  sentence = "From here, RATS reaches Mr. Okoro as STAR."
  expect announced(tab) == sentence and tab.count(role(:status), showing: sentence) == 1
  expect tab.texts(css(".sentence[aria-hidden=true]")) == [sentence]
  expect announced(other) == "" and notes(other).size == 2

  // The status empties in between, so the same note is heard if it's written again.
  tab.type("Word going in", "rats")
  expect announced(tab) == "" and tab.count(css(".sentence[aria-hidden=true]")) == 0
  tab.press("enter")
  expect announced(tab) == sentence

  tab.click("Erase RATS")
  expect announced(tab) == ""
  write(tab, "tops")
  tab.click(machine(1))
  tab.click(machine(2))
  expect announced(tab) == ""
}

test "a screen reader gets each machine's notes, with the notepad shut" {
  tab = open_muted("/?floor=1")
  for note in ["pots", "?ats", "rats"] { write_on(tab, 2, note) }
  tab.press("escape")
  about = tab.attribute(machine(2), "aria-describedby") else panic("it has no description")
  expect tab.texts(css("section.sr-only #{about}")) == [
    "Machine 2 will reverse the word, and leads to Mr. Okoro. Notes, newest first: RATS, ticked; ?ATS; POTS, crossed.",
  ]
  expect tab.count(css("section.sr-only li"), showing: "Notes") == 1
}
