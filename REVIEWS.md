# Reviews

## 2027-01-09, of 1ac6e52

Two bugs, both against "A flight stays in full view". I found no wrong verdict, wrong mark, lost star or panic.

### What I tried

All of it was on the built page in Chromium, with its imitation of a touch screen.

- A separate model of the tubes, built from the page's own description of each maze, on the twelve floors,
  nights 1 to 200 and nights 999,999,800 to 999,999,998. Every order has an everyday answer and no short cut.
  About 1,200 verdicts, lists of other answers and notes' marks agreed with it. The slowest night opened in 0.5 s.
- Double presses on Hint, Erase, Close, a note's Send and the machines, and Enter held down on Hint.
- Two tabs, Start over and a reload in mid-flight, Back, odd links, full storage and damaged saves.
- Flights and notepads at about twenty sizes, turning the screen during each, refusals, and finishing a
  floor while a note is being typed.

### Bugs

**1. Turning a tablet or a large phone upright in mid-flight hides the desks.**

- Input: on a touch screen at 960 by 600, open floor 12 and send CHIPS. While it flies, turn to 600 by 960.
- Right: the whole maze stays in view, as it does when CHIPS is sent at 600 by 960. README.md says "A flight
  stays in full view", and "Turning a phone scrolls to a flight".
- Seen: the field covers 87 of the 93 pixels of all four desks until the landing, so no wanted word can be read,
  and the end of the ride is partly hidden. It covers half of each desk after a turn from 956 by 440, which is a
  large phone, or from 1024 by 768. A turn from 844 by 390 is fine.

**2. On the smallest upright phone, a refusal pushes the field over a flight.** This one is minor.

- Input: on a touch screen at 320 by 568, open floor 12. Send CHIPS and let it land. Try to send ZZZ, and then
  tap CHIPS under Send again.
- Right: the whole maze is clear of the field during the flight, by the same rule.
- Seen: the field's panel covers the lowest 14 of the 48 pixels of all four desks, with the clerks' names, during
  the flight. The wanted words can still be read. At 360 by 640 and 375 by 667 nothing is covered.

### For the owner to decide

- **A sideways phone just outside the strip's sizes still has the ticket's trouble.** At 956 by 440, floor 12
  opens with the field 79 pixels below the screen. Tapping machine 3 then scrolls that machine wholly off the
  top, so it isn't in view with its notepad. The same happens to machine 3 at 533 by 320, and in a laptop's window
  of 844 by 390. The ticket and README.md both stop at 568 to 932 wide and 430 high.
- **A damaged saved game is dropped without a word.** With its text cut short, the page opens as a new game, and
  the next move saves over it. The old text is kept under `meddling-tubes.unread`, but a player isn't told, and
  can't get it back from the page. README.md mentions this only for notes. Full storage does get a notice.
- **Two tabs that save at the same instant lose a move,** as README.md says. That happened 10 times out of 10
  with no gap, and never with 20 or 50 ms, so a person could hardly do it.
- **The dictionary refuses some real words,** as README.md says: OK, EMOJI and WIFI, for example. I came across
  none that would have filled an order.

## 2027-01-09, a second review, of bd208bb

Two more bugs, and the first can cost a star. I found no wrong verdict or panic. The code hasn't changed since
the review above, so its two bugs are still open.

### What I tried

All of it was on the built page in Chromium, with a mouse and keys, or with its imitation of a touch screen.

- Where the focus is after each button, and what the next keys do. Escape with a dialog over a notepad.
- Double presses that land on a button which has just moved or been uncovered, as with Write and the directory.
- 1,000 random steps in two tabs, with sends, hints, notes, Back, reloads, resizing and Start over. Deliveries
  and stars agreed with a separate model throughout.
- Blocked storage, a frozen tab, and a page brought back by Back. A save with 1,000 nights, and 2,000 words
  sent on one floor, opened in 0.5 s.
- Windows as a keyboard, a split screen or zooming leaves them, large text, dark mode, forced colors, and the
  dialogs on small phones.
- Nights 1 to 800: each has new machines, and no two are the same puzzle. Labels on loops of up to six passes.
- Working backward from the orders of the floors and nights 1 to 40, for real words that the dictionary lacks.

### Bugs

**1. With a mouse, typing the answer after a hint takes another hint, and costs a star.**

- Input: on a laptop, open floor 1 from an empty save. Click Miss Pym's Hint, which shows "Try T _ _ _ _". A
  couple of seconds later, type TRAIN and press Enter, without clicking the field.
- Right: TRAIN is sent, and her order gets two stars. README.md says "With a mouse, the field keeps the focus,
  ready for the next word", and "A star is lost only to a hint that the player asked for".
- Seen: the letters go nowhere, and Enter takes and saves a second hint, "Try TRA _ _". Sending TRAIN then earns
  one star, and only Start over wins the other back. It's the same at 1280 by 720, 1920 by 950 and 720 by 780.
- Sending by mouse loses the next word too, though no star. Type HOUSE, click Send, let it land, type TRAIN and
  press Enter: the page says "Type a word first." After a click on HOUSE under Send again, the same keys send
  HOUSE once more.

**2. In a small window that's wider than it's high, the field shows none of what's typed.**

- Input: on a touch screen at 412 by 390, as in half of a phone's split screen, open floor 1. Tap the field, and
  type TRAIN.
- Right: the word can be read before it's sent, as it can at 360 by 370.
- Seen: the field is 49 pixels wide, and shows a caret and no letter at all, though it holds TRAIN.
- An upright phone gets there too if its keyboard makes the window lower, which README.md allows for on a
  sideways one. Tap the field at 360 by 640, lower the window to 360 by 340, and type. The maze turns on its
  side, and the field is as narrow, with only its top 10 pixels on the screen. I imitated the keyboard by
  resizing, and haven't seen this on a real phone.

### For the owner to decide

- **A missing word can spoil a right answer,** though I found only a rare one. On night 37, BRUNT bursts as
  BRANT, which is a goose. It would have gone on to fill the order for RENT, as GRUNT does.
- **A low laptop window hides part of the chosen machine.** At 960 by 480, writing a note on machine 3 of floor 12
  leaves half of that machine off the screen. README.md promises it in view "on a laptop", with no least size.
  It was in view at 1024 by 500 and 1093 by 500.
