# Reviews

## 2027-01-08, of 4017bfa

One small bug was found, and none in taking back a lap.

### Bug: the laps to go can be too many, for a round that's read from the player's own laps

**Input.** The bean of seed 1, on day 2, with Pip (2, 15), Moss (4, 31) and Fern (6, 47). Use no
plan and no shown round. Walk the laps Pip, Moss, Fern / Pip / Pip, Moss. Then milk at just the gold
knots.

**Right answer.** The count is the number of laps for which the knots have to be followed. The page
states it as exact, and README.md says, under planning, that "the laps to go count to the day's true
end". So it should say 2 here, or else the knots should lead through the three laps that it names.

**What it did.** It said "3 laps to go" and "This round will hold. Stop at just the gold knots for 3
more laps to keep it." A lap later it said "1 lap to go". The day ended after 2 laps, and the cloth
was the one lap Pip, Moss, Fern. With three more laps before following the knots, Pip, Fern / Pip,
Moss / Pip, it said 6, then 1, and the day again ended after 2.

Nothing spills. In a separate model of the bean's first three days, over all spill-free openings of
up to seven laps, the count was never too few.

### For the owner to decide

README.md names each of these, and each was seen.

- **A damaged save is lost with no notice.** With one lap of a saved round changed so that it would
  spill, the plant got a new herd, and no copy of its days was left. With the last five characters
  of the save cut off, every plant started afresh, and the text was left only in "progress.unread".
  Play caused neither. Should the page say so, and keep the old save?
- **A reload clears the day's help and spills.** Press "Show me a round", or let Moss spill, then
  reload and keep the round. The evening says "You found it yourself, and never spilled a drop".
- **A gold count can be past saving.** On the bean's day 3, milk all four on lap 1. As Plum is milked,
  Pip is gold and not red, though she's sure to spill.
- **A spill that's taken back adds to the drops made.** On the bean's day 1, milk only Pip for two
  laps: the counts are 4, 0, 7, 11. Let Moss spill and take back the lap, three times over: they're
  4, 15, 7, 26. The ticket doesn't say what the count of drops made should do.

### What was tried

All of it was on the built page in Chromium, with its frames stepped by a script.

- 105,000 beats of random play on 36 herds, compared on each beat with a model written for this
  review. It had slips, rain, shown rounds, plans, visits to other plants and new herds, with 1,709
  laps taken back and 284 days finished. The counts, aphids, sticky places, verdicts and evenings all
  agreed, and the knots and the loom came back with each lap.
- B with Caps Lock, under the help wherever the focus was, and in the beat of a milking. Enter and
  Space held on the button. Eight quick clicks or taps on it. Double clicks and double taps that open
  or close a dialog, at six window sizes. A phone of 390 by 800.
- Two tabs on one day, and storage that's full or blocked, of which the page warns.
- A day of 840 laps, which didn't slow down, and was taken back to dawn in under a second.

Two slips were planted in a copy, and every claim was still proved. README.md now calls both rules
only tested.

- Zeroing the collected count when a lap is taken back in the same beat as a milking. The proof
  needed one more invariant. The tests in take_back.tests passed too, since they try that moment
  only on a first lap.
- Recording every finished day as having had no help. Tests catch this one.
