# The Aphid Round

The Aphid Round is a one-button game about finding a routine. An ant walks a loop of stems, past
aphids who fill with honeydew at different rates, and you stop her to milk them before they spill.
A routine of a few laps that you could keep up for ever is called a round. When you've found one,
the day ends and the round is woven into a cloth. The next morning brings another aphid, so you'll
need a better round.

There are three plants to play on, of four days each. Their last days take rounds of two, three and
four laps.

## Running it

The game is a web page of HTML and SVG, written in Stet. Stet's pages are experimental, and this one
has been tried only in Chromium. Run these commands from this folder.

    stet run --watch    # serves it at http://127.0.0.1:8080 (needs Node 22.15 or later)
    stet test           # runs the tests
    stet prove          # proves the claims
    stet release        # writes the site to site/dist

## Your first day

A first visit opens on the broad bean, where Pip and Moss live. The number beside each aphid is how
many beats she can still wait.

1. Click "Wait for me". At this pace the ant waits beside each aphid, so your timing doesn't matter.
2. Press Space, and the ant sets out from her nest.
3. When she stops beside Pip, press Space to milk her. Do the same at Moss.
4. As the ant comes home, gold knots appear at Pip and Moss, since that lap would do as a round.
   Milk them both again on the second lap.

The day ends with that lap, and the evening shows your cloth with these words:

> It repeats after 1 lap and 14 beats. You found it yourself, and never spilled a drop.

Click "Morning: meet Fern" to go on. Before long the herd won't fit in one lap, and the slow aphids
will have to take turns. The loom beside the garden shows the laps that you've just walked, and
these controls will help.

| Control | What it does |
|-|-|
| Space, the gold button or a tap on the garden | It sets the ant walking, and after that it milks. |
| N, or "Pass" | It leaves an aphid unmilked, at the pace "Wait for me". |
| P, or the pause button | It pauses the ant. |
| B, or "Take back a lap" | It lets you try a lap again. |
| "Plan a round" | It opens a sheet on which you can work a round out. |
| "Call the rain" | It starts the day over. |
| "Show me a round" | It starts the day over, and marks a round that will hold. |

## The rules, and how sure they are

Wherever the brief in SPEC.md leaves something open, the rule here is this page's choice. Each rule
is given once, under the way in which it's checked.

- A rule that's **proved** holds for any herd and any order of presses. The proofs are about the
  game's moves, such as a beat or a milking, and don't cover a move that stops with an error.
- A rule that's **checked as it runs** would stop the move with an error, or refuse it, if it failed.
- A rule that's **only tested** has been tried on examples, and often on generated games too.

It's only tested that the clock, the keys and the buttons make the right moves. So is everything
that's drawn or said: the counts, the forecast, the knots, the loom, the plan and the cloth. Tests
read those back from the page, and one plays a whole season. No test listens to the sound, and no
screen reader has been tried.

### The brief's three rules

All three are proved.

1. Every drop that was made has been collected or spilled, or is still on an aphid.
2. No beat, milking, rain, dusk, newcomer or lap that's taken back changes an aphid's filling time
   or her place.
3. A newcomer is admitted only to a free place, and with a round for the enlarged herd. A player who
   follows that round from dawn never spills a drop, however long the day lasts.

The page verifies a round by rehearsing it, which is to play it through twice, unseen. That's proved
to be enough. The search for a newcomer's round isn't proved, so each round that it finds is checked
as it runs. If it found no place, the page would report an error and place nobody.

These are only tested:

- A place and a round are always found. This is tried on generated seeds, and on each plant's
  quickest herd in every order that it could sit in.
- Good rounds pass their rehearsal. On small herds, it's compared with a timetable that's worked out
  separately, and the search is compared with trying every round of one or two laps.

### A day

These are proved:

- The ant goes round twelve places in order. Each takes a beat, with one more for a stop and one
  more if it's sticky. Whenever the player presses, the ant is back at her nest within 36 beats.
- A milking collects all of that aphid's drops and restarts her filling. A press away from an aphid
  does nothing, and nor does a second press on the same visit.
- An aphid spills just when a beat finds her full. She flicks her five drops onto the place before
  her own, which is then sticky for two crossings.
- Each lap is recorded as it was walked, and its recorded length is the beats that it took.
- A day ends just when the latest laps are a round of one to six laps twice over, with no spill or
  sticky place, and that round passes its rehearsal. Such a round would never spill if it went on.
- At dusk, whatever the aphids hold counts as collected. A morning adds just one aphid, and every
  day starts with empty aphids.
- "Call the rain" goes back to dawn with the same herd, and whatever they hold counts as spilled.
  "Show me a round" does the same, and then marks the verified round with gold knots.
- No move lowers the spilled count, and each evening records every drop that was spilled that day.

These are only tested:

- The advice about a spill counts down the sticky crossings that are left. On generated days,
  they're also counted from the ant's steps.
- The evening says "with help" just when the player was shown a round that day.

### The gold knots

The knots mark the stops of a round that will hold. It may be a round that the player chose, by
asking to be shown one or by walking her plan, or one that was read from her own latest laps. With
the knots come the laps to go, which count to the day's true end. That comes early if the knots lead
into a shorter round.

These are proved:

- A chosen round has the knots for as long as every lap keeps to it. Otherwise they go to her own
  laps, if the page finds a round in those as a lap ends.
- A plan and a shown round replace each other, and the rain takes any knots away.
- While knots are shown, nothing spills unless the player fails to milk at one. A stop anywhere else
  takes them away.
- A player who milks at just the knots of a plan, or at just those that a lap of her own has
  brought, ends the day after just the laps that were said to be left. A plan's knots then stay all
  day, and she never spills a drop.

Those two kinds of knots are followed ahead to the evening, to count their laps, before they're
shown. So it's checked as it runs that they lead to an evening at all, and the page would report an
error if they didn't.

These are only tested:

- The knots always do lead to an evening, and they appear once the player's latest laps would do.
- The laps to go are right for a shown round. On generated days with slips and laps taken back,
  knots of all three kinds are followed to the evening, and the count is checked on every beat.

### Planning a round

"Plan a round" opens a sheet with a row for each aphid and a column for each lap, where a knot at a
crossing is a stop. Tab or the arrows go to a crossing, and Space or Enter ties or unties it.

These are proved:

- Opening the plan pauses the ant, and the main button doesn't start her while it's open. Opening,
  editing or saving a plan never takes a beat, milks or calls the rain, and saving one never saves
  or erases a day. These three rely on Stet's experimental model of a page.
- A plan has one to six laps, and knots only at its herd's aphids. An edit changes just the knot or
  the lap that it names.
- A plan is judged to hold exactly when an ant who follows it from dawn would never spill.
- "Walk this plan" works just when the plan holds and is for today's herd. It starts the day over as
  the rain does, gives the plan the gold knots, and isn't help.
- A saved plan is offered just when it's for this plant, seed and day, and it fits. Otherwise the
  plan is yesterday's kept round, or on a first day one empty lap.

A plan that fails its rehearsal is played on until someone spills. That's checked as it runs: if
nobody spilled in time, the page would report an error and give no verdict.

These are only tested:

- The sheet shows each lap's beats and each aphid's longest wait on clean stems. For a plan that
  doesn't hold, it always finds who would spill first and on which lap, and a spill on the step home
  counts to the lap that ends. On generated plans, the waits and the spill are compared with a
  timetable that's worked out separately.
- Nothing else sets the ant walking while the plan is open, and she and the counts are where they
  were when it's closed.
- Only edits change a plan, and each is saved at once. An edit doesn't move the gold knots of a plan
  that's being walked.
- Tabs on the same day of the same herd share its plan, and the latest edit wins. A tab that's
  behind catches up, and its edit is dropped.
- A saved plan that's damaged or doesn't fit costs no finished day or other plan when it's dropped.

### Taking back a lap

These are proved:

- A lap can be taken back just when it's day, and the ant has left her nest since dawn, the last
  rain, "Show me a round" or "Walk this plan". That puts her on her nest, at the start of the lap
  that she's on. If she's on her nest already, it takes back the lap before.
- The aphids, the stems, the earlier laps, the knots, the laps to go and the collected count are then
  as they were when the lap began.
- From there, walking, milking and taking back more laps go as if the lap had never been walked, and
  the day ends on the same beat with the same round. Only the drops spilled and made can differ.
- A spill can't be unspilled, so its drops stay in the spilled count. The drops made go back to what
  they were when the lap began, plus the drops spilled since, so that the four counts still agree.
- It changes neither a finished day nor the plan. It isn't help, and doesn't make up for any.
- It writes nothing to the browser's storage. This relies on Stet's experimental model of a page.

These are only tested:

- "As they were" and "as if the lap had never been walked" also hold just after a milking, before
  the next beat. That's the one moment that their proof leaves out, and it's tried on a day's first
  lap and on a later one. Generated days with slips, rain, shown rounds and plans in them are also
  compared with the same days played again without the laps taken back.
- It leaves the ant paused. It works at every pace, walking or paused, and after a visit to another
  plant.
- The button is disabled when there's no lap to take back. B does nothing in the evening, or while
  the plan or the help is open.

### Saving

Finished days are saved in the browser. A saved herd is made again from its seed, so **the way that
a seed picks a herd must never change.**

These are proved:

- If a saved evening comes back, it has the same aphids, counts and rounds. A first day comes back
  at dawn, with no drops counted. The first version's saves don't list their aphids, so for those
  the aphids are only tested.
- Each round in a save that's accepted keeps that day's herd from spilling, and lists only stops
  that the ant would make. If an ant walks such a round once, it takes the beats that are counted
  for it.
- Saving one plant leaves the others' saves alone. If its own save is one that would be accepted,
  saving never swaps its herd, or loses or changes one of its days. An evening that only adds to the
  save is always recorded.
- "Raise a new herd" never erases a newer herd or day that another tab has saved. It erases a
  plant's days only after the player says yes, which relies on Stet's experimental model of a page.

Each save is checked as it's loaded, and its plant starts afresh if it's refused (see "Limits"). It's
refused if the herd that it lists isn't its seed's, since an aphid mustn't come back with another
filling time. It's also refused if it couldn't have come from play: it has a round that would spill
or has more than six laps, a stop that's repeated, out of order or at no aphid, a day too many, or
more than a million million drops.

These are only tested:

- Each evening is saved. A reload goes back to the latest evening, or to the first morning, and
  forgets the unfinished day and its drops, but not its plan.
- A save from real play is always accepted, and reads back from its JSON. This is tried on generated
  seasons with mistakes in them.
- A seed gives the herd that it gave in the first version. Generated seeds are compared with a frozen
  copy of that version's choices, and three of its saves are loaded. Only this protects an aphid who
  isn't listed in a save, such as the newcomer of an unfinished day.
- With several tabs open, what's saved first stays. Once one tab finishes a day or raises a new herd,
  the others drop their own day on that plant, go on from the save, and say so.
- The page only ever adds to the save or forgets a season. No claim would stop a handler from
  replacing the whole save.

### The keys and the layout

These are all only tested. The layouts are measured at a range of sizes, with and without touch.

- While the ant is paused or waits to be told, Space presses the button that has the focus, as Enter
  does, and the two are compared on each of the day's buttons. On no button, Space walks or milks.
  The plants' tabs aren't buttons, so Space sets out after you choose one.
- A key that's held down counts once.
- By day, the focus goes back to the main button after the day's other buttons, the sound's button,
  the plan or the help. In the evening it stays where it is.
- Any window that's wider than it is high, and is up to 832 pixels across or 480 high, has the
  sideways layout. The garden takes the room that it can, and the buttons are at the top of the panel.
- On a phone, either way up, the whole garden is in view with the main button and any "Pass", and the
  plan's headings fit. Held sideways, from 568 by 320 to 844 by 400, the garden is at least three
  quarters of the height across.

## Limits

- **A refused save isn't kept.** It's replaced at once by a new herd, with no notice and no copy. If
  any part of the saved days can't be read at all, all three plants start afresh, and the old text
  is only left in the browser's "progress.unread". Play isn't known to cause either.
- **The colors of the counts are rough.** They ignore stops and sticky places on the way. A red aphid
  is sure to spill, but a gold one may be too, and a plain one who's passed can spill though no lap
  is overlong.
- **Help doesn't outlast a reload.** A reload forgets "Show me a round" with the rest of the
  unfinished day, so the evening can then say "You found it yourself".
- **P doesn't pause on a Russian keyboard layout,** where that key types "з". The button still works.
- **At 320 pixels wide, the row of plants scrolls** a little to the side.

## The code

The code is in site/src, and each name below is a .stet file there. To follow one beat of the game,
read `scene`, `garden`, `season` and `play`, in that order.

These files hold the rules, and know nothing of the page.

| File | What it does |
|-|-|
| `aphid`, `tally` | They say how one aphid fills, and how drops are counted. |
| `scene` | It moves the ant, the aphids and the sticky places on by one beat. |
| `round` | It rehearses a round to see whether it holds, and adds up its beats. |
| `garden` | It keeps the counts and admits newcomers. The brief's three rules are its claims. |
| `plant`, `round_search` | They make a herd from a seed, and search for each newcomer's round. |
| `diary` | It records the day's laps, and reads a round from them. |
| `knots` | It decides which round the gold knots mark, and counts the laps to go. |
| `plan`, `saved_plan` | They edit and judge the player's plan, and choose the one for today. |
| `season` | It plays the days on one plant, with every move that the player can make. |
| `progress`, `resume` | They keep each plant's finished days, and bring a season back from them. |

These are only for the proofs.

| File | What it does |
|-|-|
| `beat_rules` | It names what a beat has to do to a season. |
| `course` | It shows why a player who keeps to the knots never spills. |
| `promises/` | Its files play whole games, to prove the rules on knots, timing, taking back and saving. |

These make the page.

| File | What it does |
|-|-|
| `play`, `planning`, `settings` | They hold and save the game, the plan and the player's choices. `play` runs the clock. |
| `commands`, `presses` | They say what each key does, and which presses count. |
| `advice`, `forecast` | They work out what to tell the player, and which aphids won't wait. |
| `timetable`, `geometry`, `names` | They work out a cloth's beats, where things are drawn, and what aphids are called. |
| `app`, `plant_tabs`, `help` | They draw the header and the help, and switch between day and evening. |
| `daytime`, `controls`, `loom`, `drop_counts` | They draw the day's screen. `controls` also hands the focus back to the main button. |
| `picture`, `scenery`, `creatures`, `hub` | They draw the garden, and the lap's meter in its middle. |
| `flashes`, `sound` | They show and play what has just happened. |
| `plan_sheet`, `evening`, `cloth` | They draw the plan, and the evening with its cloth. |

Most views have a style sheet beside them. site/style.css has the colors, and site/layout.css places
the header, the garden and the panel in each shape of window.

Tests are filed by subject, mostly beside the file that they test. `take_back.tests`,
`laps_to_go.tests` and `layout.tests` each follow one subject across several files. The helpers that
tests share are in `season_helpers.tests` and `page_helpers.tests`.

The page uses Stet's look, icons, tabs, dialogs, toasts, shortcuts and list_keys. It leaves out
extra/data_table, since the loom and the cloth are drawings with nothing to sort or filter. Nor does
it or its grid suit the plan, whose rows have a fixed order, whose columns are laps and not a
record's fields, and whose cells are buttons on a thread, with nothing to select, type or paste.
