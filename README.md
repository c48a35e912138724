# The Aphid Round

A one-button game about finding a routine. An ant walks a loop of stems, past aphids who fill with
honeydew at different rates. You stop her to milk them. Each day ends when you've found a round that
you could keep up for ever, which is then woven into a cloth, and each morning brings another aphid.

It's a web page of HTML and SVG, written in Stet. Stet's pages are experimental, and this one has
been tried only in Chromium.

    stet run --watch    # serves it at http://127.0.0.1:8080 (needs Node 22.15 or later)
    stet test           # runs the tests
    stet prove          # proves the claims
    stet release        # writes the site to site/dist

## How to play

- **Tap the garden or press Space** to set the ant walking, and again beside an aphid to milk her.
  P pauses, and B takes back a lap. At the pace "Wait for me" timing doesn't matter: the ant waits at
  each aphid, and N passes.
- While she's paused or waits to be told, Space presses the button that has the focus, as Enter does.
  On no button, it walks or milks. The plants' tabs aren't buttons, so Space sets out after you
  choose one. A held key counts once.
- A lap takes 12 beats, and each stop adds one. An aphid's count is the beats that she can still wait.
- An overfull aphid flicks her five drops onto the place before her own, which costs the ant a beat
  on each of her next two crossings. The advice about a spill counts those down.
- **A round is kept** when you walk the same one to six laps twice running, with no spill or sticky
  place, and they'd hold if you went on. Once your latest laps would do, gold knots mark their stops.
- The laps to go are those for which the knots really have to be followed, wherever they came from.
  They count to the day's true end, which comes early if the knots lead into a shorter round.
- There are three plants, of four days each. Their last days take rounds of two, three and four laps.
- On a phone, either way up, the whole garden is in view with the main button and any "Pass". Held
  sideways, from 568 by 320 to 844 by 400, the garden is at least three quarters of the height across.
- Any window that's wider than it is high, and is up to 832 pixels across or 480 high, has the
  sideways layout: the garden takes the room that it can, and the buttons are at the top of the panel.

The brief leaves these open, so they're this page's choices:

- Every day starts with empty aphids. At dusk, whatever they hold counts as collected.
- "Call the rain" starts the day over, and whatever they hold counts as spilled. "Show me a round"
  does the same, and then marks the verified round for as long as you follow it.
- A press away from an aphid does nothing, and nor does a second press on the same visit.
- Finished days are saved in the browser. A reload goes back to the latest evening, or to the first
  morning, and forgets the unfinished day and its drops, but not its plan.
- A saved herd is made again from its seed, so the way that a seed picks a herd must never change.
  The save also lists the herd that was played. If the two ever differed, the plant would start
  afresh, since an aphid mustn't come back with another filling time.
- A plant also starts afresh if its save couldn't have come from play: a round that would spill or
  has more than six laps, a stop that's repeated, out of order or at no aphid, a day too many, or
  more than a million million drops.
- With several tabs open, what's saved first stays. Once one tab finishes a day or raises a new herd,
  the others drop their own day on that plant, go on from the save, and say so.

## Planning a round

- **"Plan a round"** pauses the ant, and nothing sets her walking until the plan is closed. It has a
  row for each aphid and a column for each of one to six laps, and a knot at a crossing is a stop.
  Tab or the arrows go to a crossing, and Space or Enter ties or unties it.
- A first day's plan starts as one empty lap, and a later day's as yesterday's kept round.
- It shows each lap's beats and each aphid's longest wait on clean stems. It says that it holds, or
  else who would spill first and on which lap. A spill on the step home counts to the lap that ends.
- **"Walk this plan"** is for a plan that holds. It starts the day over as the rain does, and gold
  knots mark the stops for as long as you follow them. Later edits don't move them. The rain takes
  them away, and a plan and a shown round replace each other. A plan isn't help.
- Only edits change a plan, and each is saved at once. It belongs to one day of one herd. Tabs on
  that day share it, and the latest edit wins. A tab that's behind catches up, and its edit is dropped.
- A saved plan that's damaged or doesn't fit is dropped, and costs no finished day or other plan.

## Taking back a lap

- **"Take back a lap"**, or B, puts the ant on her nest, paused, at the start of the lap that she's
  on. If she's on her nest already, it takes back the lap before. It goes as far back as dawn, the
  last rain, "Show me a round" or "Walk this plan", and there it's disabled.
- The aphids, the stems, the loom, the gold knots, the laps to go and the collected count are as they
  were when that lap began, and the day goes on as if it had never been walked.
- **A spill can't be unspilled.** Its drops stay in the spilled count, and the evening tells of them.
  The count of drops made goes back to what it was when the lap began, plus the drops spilled since,
  so that the four counts still agree.
- It isn't help, and doesn't make up for any. It never changes a finished day or the plan.
- It works at every pace, walking or paused, and after a visit to another plant. A held key counts
  once. B does nothing in the evening, or while the plan or the help is open.

## Limits

- **A refused save isn't kept.** It's replaced at once by a new herd, with no notice and no copy. If
  any part of the saved days can't be read at all, all three plants start afresh, and the old text
  is only left in the browser's "progress.unread". Play isn't known to cause either.
- **The colors of the counts are rough.** They ignore stops and sticky places on the way. A red aphid
  is sure to spill, but a gold one may be too, and a plain one who's passed can spill though no lap
  is overlong.
- **Help doesn't outlast a reload.** A reload forgets "Show me a round" with the rest of the
  unfinished day, so the evening can then say "You found it yourself".
- **P doesn't pause on a Russian keyboard layout,** where that key types "з". The button still works.
- **At 320 pixels wide, the row of plants scrolls** a little to the side.

## The rules that it keeps

### Proved

These hold for any herd and any order of presses. They're about the game's moves, such as a beat or
a milking. That the keys make those moves, and that the screen shows them rightly, is only tested.
Nor do they cover a move that stops with an error: see "Checked as it runs".

The brief's three rules, in garden.stet:

1. Every drop that was made has been collected or spilled, or is still on an aphid.
2. No beat, milking, rain, dusk, newcomer or lap that's taken back changes an aphid's filling time
   or her place.
3. A newcomer is admitted only to a free place, and with a round for the enlarged herd. A player who
   follows that round from dawn never spills a drop, however long the day lasts. The page verifies
   a round by rehearsing it: it plays it through twice, unseen, which is proved to be enough.

How the game is played, in scene.stet, season.stet, diary.stet and promises.stet:

- The ant goes round twelve places in order. Each takes a beat, with one more for a stop and one
  more if it's sticky. Whenever the player presses, she's back at her nest within 36 beats.
- A milking collects all of that aphid's drops and restarts her filling. An aphid spills just when a
  beat finds her full, and the place before hers is then sticky for two crossings.
- Each lap is recorded as it was walked, and its recorded length is the beats that it took.
- While a round's knots are on offer, nothing spills unless the player fails to milk at one. That
  goes for a round that she was shown, a plan that she's walking, and a round that was read from her
  own laps. A stop anywhere else takes the knots away.
- When a lap ends with knots that were read from her own laps, a player who milks at just those ends
  the day after just the laps that were said to be left.
- A day ends just when the latest laps are a round of one to six laps twice over, all clean, and
  that round passes its rehearsal. Such a round would never spill if she went on following it.
- Rain and "Show me a round" go back to dawn with the same herd. A morning adds just one aphid.

Planning, in plan.stet, saved_plan.stet, season.stet and promises.stet:

- A plan has one to six laps, and knots only at its herd's aphids. An edit changes just the knot or
  the lap that it names.
- A plan is judged to hold exactly when an ant who follows it from dawn would never spill.
- A plan can be walked just when it holds and is for today's herd. Walking it starts the day over as
  the rain does, and isn't help.
- A player who milks at just a plan's gold knots has them all day, never spills a drop, and ends the
  day after just the laps that were said to be left. That the day ends at all is checked each time,
  before the knots are shown.
- A saved plan is offered just when it's for this plant, seed and day, and it fits. Otherwise the
  plan is yesterday's round, or on a first day one empty lap.

Taking back a lap, in season.stet and promises.stet:

- A lap can be taken back just when it's day, and the ant has left her nest since the day last
  started. That puts her on her nest, and drops just the lap that she's on, or else the one before.
- The aphids, the stems, the earlier laps, the knots, the laps to go and the collected count are then
  as they were when the lap began.
- From there, walking, milking and taking back more laps go just as if it had never been walked, and
  the day ends on the same beat with the same round. Only the drops spilled and made can differ.
- No move lowers the spilled count, and each evening records every drop that was spilled that day.
- Taking back a lap changes no finished day, nor the plan, nor whether the player has had help.

"As they were" and "as if it had never been walked" are proved at any point of the lap but one: just
after a milking, before the next beat. There they're only tested, and only on a day's first lap.

Saving, in progress.stet, season.stet and promises.stet:

- If a saved evening comes back, it has the same aphids, counts and rounds. A first day comes back
  at dawn, with no drops counted. The first version's saves don't list their aphids, so for those
  the aphids are only tested.
- Each round in a save that's accepted keeps that day's herd from spilling, and lists only stops
  that the ant would make. If an ant walks such a round once, it takes the beats that are counted
  for it.
- Saving one plant leaves the others' saves alone. If its own save is one that would be accepted,
  saving never swaps its herd, or loses or changes one of its days. An evening that only adds to the
  save is always recorded.
- "Raise a new herd" never erases a newer herd or day that another tab has saved.

The page's controls, in app.stet, play.stet and planning.stet. These rely on Stet's experimental
model of a page.

- "Raise a new herd" erases a plant's days only after the player says yes. A save that's refused or
  can't be read is replaced without asking: see "Limits".
- Opening, editing or saving a plan never takes a beat, milks or calls the rain, and saving one never
  saves or erases a day.
- The main button doesn't start the ant while the plan is open.
- Taking back a lap writes nothing to the browser's storage.

### Checked as it runs

- Each newcomer's round is rehearsed before she's admitted. The search for it isn't proved. If it
  found no place, the page would report an error and place nobody.
- A plan that fails its rehearsal is played on until someone spills, and a plan that's to be walked
  is first played out to its evening. If either didn't happen in time, the page would report an
  error, and give no verdict or knots. That they always do is only tested.
- Knots that are read from the player's laps are followed ahead to the evening, to count the laps to
  go. If they ran out on the way, the page would report an error. That they always lead to an
  evening is only tested.
- Each reload rehearses the saved rounds, and compares the seed's herd with the saved one.

### Only tested

- That a place and a round are always found. This is tried on generated seeds, and on each plant's
  quickest herd in every order that it could sit in.
- That a seed gives the herd that it gave in the first version. Generated seeds are compared with a
  frozen copy of that version's choices, and three of its saves are loaded. Only this protects an
  aphid who isn't listed in a save, such as the newcomer of an unfinished day.
- That good rounds pass their rehearsal. On small herds, it's compared with a timetable that's
  worked out separately, and the search is compared with trying every round of one or two laps.
- That a save from real play is always accepted, and reads back from its JSON. This is tried on
  generated seasons with mistakes in them. One test has several tabs open at once.
- That knots are offered when they should be, and the count of laps to go for a shown round. On
  generated days with slips and laps taken back, knots of all three kinds are followed to the
  evening, and the count is checked on every beat.
- That the evening says "with help" just when the player was shown a round that day.
- A plan's longest waits, and who would spill first and on which lap. On generated plans, they're
  compared with a timetable that's worked out separately.
- That a plan is saved, comes back and is shared between tabs, and that the counts and the ant are
  where they were when it's closed.
- That taking back a lap pauses the ant, works after a visit to another plant, counts once for a held
  key, and does nothing under the plan or the help. Generated days with slips, rain, shown rounds and
  plans in them are also compared with the same days played again without the laps taken back.
- That the clock, keys and buttons make the right moves, and that each evening is saved. Space is
  compared with Enter on each of the day's buttons, with the ant paused and with her waiting.
- That a tab catches up with the others, and that the page only ever adds to the save or forgets a
  season. No claim would stop a handler from replacing the whole save.
- Everything that's drawn or said: the counts, the forecast, the knots, the loom, the plan and the
  cloth. Page tests read these back, and one plays a whole season.
- That the advice names the sticky crossings that are left. On generated days, they're also counted
  from the ant's steps.
- That the day's screen and the plan's headings fit a phone. They're measured at a range of sizes,
  with and without touch.

No test listens to the sound, and no screen reader has been tried.

## The code

It's all in site/src.

| | |
|-|-|
| The rules | aphid, tally, scene (one beat), round (verifying), garden (the three rules) |
| The game | round_search, plant, diary (noticing a round), season, progress |
| The player's plan | plan (its edits and its verdict), saved_plan |
| Only for proofs | promises/ (whole games), course (why the knots hold) |
| Worked out for the screen | forecast, advice, timetable, geometry, names |
| State | play, planning, settings, commands, sound, flashes |
| Views | app, daytime, plan_sheet, evening and the parts that they draw, most with a style sheet beside them |

The page uses Stet's look, icons, tabs, dialogs, toasts, shortcuts and list_keys. It leaves out
extra/data_table, since the loom and the cloth are drawings with nothing to sort or filter. Nor does
it or its grid suit the plan, whose rows have a fixed order, whose columns are laps and not a
record's fields, and whose cells are buttons on a thread, with nothing to select, type or paste.
