# Reviews

## 2027-01-09, of 1ac6e52

Two bugs, both against "A flight stays in full view". I found no wrong verdict, wrong mark, lost star or panic.

### What I tried

All of it was on the built page in Chromium, with its imitation of a touch screen.

- A separate model of the tubes, built from the page's own description of each maze, on the twelve floors,
  nights 1 to 200 and nights 999,999,800 to 999,999,998. Every order has an everyday answer and no short cut.
  About 1,200 verdicts, lists of other answers and notes' marks agreed with it. The slowest night opened in 0.5 s.
- Double presses on Hint, Erase, Close, a note's Send and the machines, and Enter held down on Hint.
- Two tabs, Start over and a reload in mid-flight, Back, odd links, full storage and damaged saves.
- Flights and notepads at about twenty sizes, turning the screen during each, refusals, and finishing a
  floor while a note is being typed.

### Bugs

**1. Turning a tablet or a large phone upright in mid-flight hides the desks.**

- Input: on a touch screen at 960 by 600, open floor 12 and send CHIPS. While it flies, turn to 600 by 960.
- Right: the whole maze stays in view, as it does when CHIPS is sent at 600 by 960. README.md says "A flight
  stays in full view", and "Turning a phone scrolls to a flight".
- Seen: the field covers 87 of the 93 pixels of all four desks until the landing, so no wanted word can be read,
  and the end of the ride is partly hidden. It covers half of each desk after a turn from 956 by 440, which is a
  large phone, or from 1024 by 768. A turn from 844 by 390 is fine.

**2. On the smallest upright phone, a refusal pushes the field over a flight.** This one is minor.

- Input: on a touch screen at 320 by 568, open floor 12. Send CHIPS and let it land. Try to send ZZZ, and then
  tap CHIPS under Send again.
- Right: the whole maze is clear of the field during the flight, by the same rule.
- Seen: the field's panel covers the lowest 14 of the 48 pixels of all four desks, with the clerks' names, during
  the flight. The wanted words can still be read. At 360 by 640 and 375 by 667 nothing is covered.

### For the owner to decide

- **A sideways phone just outside the strip's sizes still has the ticket's trouble.** At 956 by 440, floor 12
  opens with the field 79 pixels below the screen. Tapping machine 3 then scrolls that machine wholly off the
  top, so it isn't in view with its notepad. The same happens to machine 3 at 533 by 320, and in a laptop's window
  of 844 by 390. The ticket and README.md both stop at 568 to 932 wide and 430 high.
- **A damaged saved game is dropped without a word.** With its text cut short, the page opens as a new game, and
  the next move saves over it. The old text is kept under `meddling-tubes.unread`, but a player isn't told, and
  can't get it back from the page. README.md mentions this only for notes. Full storage does get a notice.
- **Two tabs that save at the same instant lose a move,** as README.md says. That happened 10 times out of 10
  with no gap, and never with 20 or 50 ms, so a person could hardly do it.
- **The dictionary refuses some real words,** as README.md says: OK, EMOJI and WIFI, for example. I came across
  none that would have filled an order.
