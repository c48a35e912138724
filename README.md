# The Aphid Round

A one-button game about finding a routine. An ant walks a loop of stems, past aphids who fill with
honeydew at different rates. You stop her to milk them. Each day ends when you've found a round that
you could keep up for ever, which is then woven into a cloth, and each morning brings another aphid.

It's a web page of HTML and SVG, written in Stet. Stet's pages are experimental, and this one has
been tried only in Chromium.

    stet run --watch    # serves it at http://127.0.0.1:8080 (needs Node 22.15 or later)
    stet test           # runs the tests
    stet prove          # proves the claims
    stet release        # writes the site to site/dist

## How to play

- **Tap the garden or press Space** to set the ant walking, and again beside an aphid to milk her.
  P pauses. At the pace "Wait for me" timing doesn't matter: the ant waits at each aphid, and N passes.
- A lap takes 12 beats, and each stop adds one. An aphid's count is the beats that she can still wait.
- An overfull aphid flicks her five drops onto the place before her own, which costs the ant a beat
  on each of her next two crossings.
- **A round is kept** when you walk the same one to six laps twice running, with no spill or sticky
  place, and they'd hold if you went on. Once your latest laps would do, gold knots mark their stops.
- There are three plants, of four days each. Their last days take rounds of two, three and four laps.

The brief leaves these open, so they're this page's choices:

- Every day starts with empty aphids. At dusk, whatever they hold counts as collected.
- "Call the rain" starts the day over, and whatever they hold counts as spilled. "Show me a round"
  does the same, and then marks the verified round for as long as you follow it.
- A press away from an aphid does nothing, and nor does a second press on the same visit.
- Finished days are saved in the browser. A reload goes back to the latest evening, or to the first
  morning, and forgets the unfinished day and its drops.

## The rules that it keeps

**Proved,** for any herd and any order of presses. The claims are in garden.stet, and in the files
that it imports.

1. Every drop that was made has been collected or spilled, or is still on an aphid.
2. No beat, milking, rain, dusk or newcomer changes an aphid's filling time or her place.
3. A newcomer is admitted only to a free place, and with a round for the enlarged herd. An ant who
   follows that round from the start of the day never sees a spill, however long she walks. The page
   rehearses the round twice with the code that the game runs on, and the proof shows that twice is
   enough.

It's also proved that a round that's read from the player's laps would never spill if she went on
following it, and that it counts as kept only if the latest laps are that round twice over, all clean.

**Only tested:**

- That a place and a round are always found for a newcomer, on generated seeds. If none were, the
  page would report an error and place nobody.
- That good rounds aren't refused. On small herds, the rehearsal is compared with a timetable that's
  worked out separately, and the search is compared with trying every round of one or two laps.
- What stops and sticky places cost, and that each lap is recorded as it was walked.
- That a reload brings back the same herd and counts.
- Everything that's drawn or said: the counts, the forecast, the knots, the loom and the cloth. Page
  tests read these back, and one plays a whole season.

No test listens to the sound.

## The code

It's all in site/src.

| | |
|-|-|
| The rules | aphid, tally, scene (one beat), round (verifying), garden (the three rules) |
| The game | planner, plant, diary (noticing a round), season, progress |
| Worked out for the screen | forecast, advice, timetable, geometry, names |
| State | play, settings, commands, sound, flashes |
| Views | app, daytime, evening and the parts that they draw, most with a style sheet beside them |

The page uses Stet's look, icons, tabs, dialogs and shortcuts. It leaves out extra/data_table, since
the loom and the cloth are drawings with nothing to sort or filter, and toasts, which would cover the
game while the ant walks on.
