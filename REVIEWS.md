# Reviews

## 2027-01-08, of 4017bfa

One small bug was found, and none in taking back a lap.

### Bug: the laps to go can be too many, for a round that's read from the player's own laps

**Input.** The bean of seed 1, on day 2, with Pip (2, 15), Moss (4, 31) and Fern (6, 47). Use no
plan and no shown round. Walk the laps Pip, Moss, Fern / Pip / Pip, Moss. Then milk at just the gold
knots.

**Right answer.** The count is the number of laps for which the knots have to be followed. The page
states it as exact, and README.md says, under planning, that "the laps to go count to the day's true
end". So it should say 2 here, or else the knots should lead through the three laps that it names.

**What it did.** It said "3 laps to go" and "This round will hold. Stop at just the gold knots for 3
more laps to keep it." A lap later it said "1 lap to go". The day ended after 2 laps, and the cloth
was the one lap Pip, Moss, Fern. With three more laps before following the knots, Pip, Fern / Pip,
Moss / Pip, it said 6, then 1, and the day again ended after 2.

Nothing spills. In a separate model of the bean's first three days, over all spill-free openings of
up to seven laps, the count was never too few.

### For the owner to decide

README.md names each of these, and each was seen.

- **A damaged save is lost with no notice.** With one lap of a saved round changed so that it would
  spill, the plant got a new herd, and no copy of its days was left. With the last five characters
  of the save cut off, every plant started afresh, and the text was left only in "progress.unread".
  Play caused neither. Should the page say so, and keep the old save?
- **A reload clears the day's help and spills.** Press "Show me a round", or let Moss spill, then
  reload and keep the round. The evening says "You found it yourself, and never spilled a drop".
- **A gold count can be past saving.** On the bean's day 3, milk all four on lap 1. As Plum is milked,
  Pip is gold and not red, though she's sure to spill.
- **A spill that's taken back adds to the drops made.** On the bean's day 1, milk only Pip for two
  laps: the counts are 4, 0, 7, 11. Let Moss spill and take back the lap, three times over: they're
  4, 15, 7, 26. The ticket doesn't say what the count of drops made should do.

### What was tried

All of it was on the built page in Chromium, with its frames stepped by a script.

- 105,000 beats of random play on 36 herds, compared on each beat with a model written for this
  review. It had slips, rain, shown rounds, plans, visits to other plants and new herds, with 1,709
  laps taken back and 284 days finished. The counts, aphids, sticky places, verdicts and evenings all
  agreed, and the knots and the loom came back with each lap.
- B with Caps Lock, under the help wherever the focus was, and in the beat of a milking. Enter and
  Space held on the button. Eight quick clicks or taps on it. Double clicks and double taps that open
  or close a dialog, at six window sizes. A phone of 390 by 800.
- Two tabs on one day, and storage that's full or blocked, of which the page warns.
- A day of 840 laps, which didn't slow down, and was taken back to dawn in under a second.

Two slips were planted in a copy, and every claim was still proved. README.md now calls both rules
only tested.

- Zeroing the collected count when a lap is taken back in the same beat as a milking. The proof
  needed one more invariant. The tests in take_back.tests passed too, since they try that moment
  only on a first lap.
- Recording every finished day as having had no help. Tests catch this one.

## 2027-01-08, a second review, of 2d28a25

This one looked where the first didn't: the keyboard's focus, other screen sizes, the cloths and the
reloads. Two small bugs were found, and none in the rules or the saves.

### Bug: while the ant waits, Space on "Pass" milks the aphid

**Input.** The thistle of seed 77, on day 4, at the pace "Wait for me". Press "Show me a round", set
out, and milk Pip and Wren. The ant stands at Plum, who has no knot, and the page asks "Milk or
pass?". Press Tab, which puts the focus on "Pass", and then Space.

**Right answer.** She passes Plum, as she does for Enter. README.md says that at this pace "the ant
waits at each aphid", and next that "While she stands still, Space presses any other button that has
the focus."

**What it did.** She milked Plum, and the gold knots went. On the bean's first day, as she waited at
Pip, Space also milked with the focus on "Pause", "Take back a lap", "Plan a round" and "How to
play". Enter pressed each of them. If "stands still" was meant as "is paused", README.md misleads.

### Bug: on a small phone that's held sideways, the garden is too small to read

**Input.** Open any day in a window of 667 by 375.

**Right answer.** A garden whose counts can be read, since the game is played from them, and they're
drawn nowhere else. The same phone held upright has a garden 359 pixels wide.

**What it did.** The garden was 139 pixels wide, beside a panel of 432, and its counts were about 4
pixels high. It was 112 wide at 640 by 360, and 68 at 568 by 320. It was also 112 at 640 by 400,
which is the size of a 1280 by 800 window at 200% zoom. At 844 by 390 it was 302.

### For the owner to decide

- **P doesn't pause on a Russian keyboard layout,** where that key types "з". The buttons still work.
- **The advice after a spill doesn't count down.** On the bean's day 1, milk only Pip for three laps.
  Once lap 4 has crossed the sticky place, it still says "each of the next two crossings", though
  one is left.
- **At 320 pixels wide,** the day's screen at "Wait for me" is 16 pixels too wide, and the headings
  of a plan's six laps overlap.

### What was tried

All of it was on the built page in Chromium. Phones, touch and the keyboard layout were emulated.

- 32 whole seasons on random seeds, with each day kept by a plan that was edited at random, which
  gave rounds of every length from one to six laps. 5,120 verdicts, with who would spill and on which
  lap, and every knot of the 128 cloths agreed with a model written for this review. Each evening was
  the same after a reload, and so was each cloth at the season's end. No morning took over 0.14 s.
- A tab with its plan, its help or "Raise a new herd?" open while another finished a day or raised a
  herd. A late yes erased nothing. A tab that was frozen, or left and come back to, while another
  edited the plan. Storage that was cleared in mid-season, whose days the next evening saved again.
- Keys after the focused button was disabled, Enter held on the main button, the arrows on the
  plants, and two quick passes. Double clicks or taps on "Morning" at ten window sizes.
- The day, the evening and a plan of eight aphids and six laps, from 320 by 568 to 844 by 390.
