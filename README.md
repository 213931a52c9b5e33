# Why the Spokes Keep Breaking

`spokes` loads a measured rear wheel at every angle, shows how far each spoke's tension swings and
which spokes go slack, and suggests which nipples to turn.

    stet build -o tmp/spokes
    tmp/spokes wheels/comeback.wheel

```text
spoke  side   rest  low  high  swing  rolling  0                 1400
    …
    7  right  1270  670  1392    722      341  ..........=========|==
    8  left    380    0   498    498      310  =====|==..............  SLACK
    9  right   820  241   916    675      328  ...=========|==.......
    …
Slack when braking: spoke 22.
Slack when swaying left: spokes 8, 22.
Slack when hitting a bump: spokes 8, 22.
The rim is 1.30 mm out of true, and 0.50 mm is allowed.

Turn 3 nipples:
  spoke 8   left   tighten  3 quarter turns  from 380 N to 727 N
  spoke 22  left   tighten  6 quarter turns  from 300 N to 896 N
  spoke 31  right  loosen   3 quarter turns  from 1320 N to 1041 N

Every spoke will then stay between 178 N and 1387 N under all loads.
The rim will be 0.27 mm out of true, and 0.50 mm is allowed.
```

`swing` is from `low` to `high` over all the loads, and `rolling` is the swing in every turn of the
wheel on a smooth road. The bar draws the swing, with a mark at the tension on the stand.

**Do the lines in order, from the top,** and make each line's whole turn before the next. A line is
safe if, with it and those above it done, no spoke on the stand pulls more than `tension_limit`. A
spoke that measured over the limit may stay over it on the way, but never above what it measured.
Each line is the lowest-numbered remaining spoke that's safe to turn at that point. A list on which
that rule gets stuck isn't suggested, and another is looked for, which may be longer.

`--tighten-first` puts the lines that say `tighten` ahead of those that say `loosen`, with
lower-numbered spokes first within each kind. The turns and the finished wheel are the same, and any
`should now read` is for the order that's printed. **Safety still comes first:** each line is the
first remaining one in that order that's safe, and if that gets stuck, the list keeps its usual
order. So on a wheel that's close to its limit, the list may still loosen first or change direction
more than once. Directly above any list that isn't in the order that you asked for, it then says
"The order that you asked for isn't safe. Do these in order, from the top."

The wobble limit, the reserve and the riding loads apply to the finished wheel alone. On the way,
the rim may be further out and a spoke may go slack. `from` is the measured tension and `to` is the
final one, so a spoke may read something else just after its own turn.

A bend in the rim grows as the wheel gets tighter, and shrinks as it gets looser. A bump on the
rim's wall doesn't, and a gauge can't tell the two apart. So every line and the finished wheel have
to keep their limits both ways. `to` is for a wobble that grows or shrinks, as a bend does. The
lines below a list are promises, so they hold both ways: the span runs from the lower of the two
lows to the higher of the two highs, and the rim's figure is the larger of the two.

Three more wheels in wheels/ get the other answers: leave it alone, tension the whole wheel again,
or get a stronger one. A list has at most 8 nipples, and `--most N` changes that, up to 24. With no
file, it reads standard input. It exits with 0 for any answer, 2 for bad input and 3 if its output
was lost, or quietly with 141 if that's because a pipe was closed.

The even tensions for a whole wheel, and their span, take a straight rim for granted. Nipples alone
can't both true a bent rim and keep them even, and a gauge's error hides how much of a wobble is in
the rim itself. So that answer always ends: "If the rim won't run true at these tensions, straighten
or replace it."

## Entering a wheel
Copy a file from wheels/. Each line has a name and its numbers, and `#` starts a comment. The right
side has the chain. Seen from there, spoke 1 is the first one clockwise from the valve.

| Name | What it is | If it's left out |
|-|-|-|
| `spokes` | How many: a multiple of 4, from 8 to 144 | |
| `cross` ¹ | How many spokes each one crosses. One side may be radial, with 0 | |
| `first_spoke` | The flange that spoke 1 goes to, `left` or `right` | right |
| `rim_diameter` | At the nipples (ERD), mm | |
| `flange_diameter` ¹ | At the spoke holes, mm | |
| `flange_offset` ¹ | From the rim's plane, mm | |
| `spoke_diameter` | At the middle of the steel spoke, mm | 2 |
| `thread_pitch` | mm | 0.454 |
| `rim_radial`, `rim_lateral` | The rim's bending stiffness (EI), N·m² | |
| `rim_torsion` | Its twisting stiffness (GJ), N·m² | |
| `rim_axial` | Its stiffness along its length (EA), kN | 8000 |
| `tensions` ² | N: 0 for a slack spoke, or else 10 or more | |
| `gauge`, `gauge_step`, `readings` | In place of `tensions`: see the next section | |
| `wobble` ² | How far the rim lies to the right of true, mm | 0 |
| `hop` ² | How far it lies outward, mm | 0 |
| `tension_limit` | The most that a spoke may pull, even under load, N | |
| `wobble_limit` | The most wobble or hop, either way, mm | |
| `reserve` | The least that a spoke should pull under any load, N | 50 |
| `rider`, `luggage` | kg. The luggage is all on the rear wheel | |
| `bike` | kg | 20 |
| `rear_share` | The part of rider and bike that's on the rear wheel, % | 65 |
| `bump` | How many times the weight a bump presses with | 2 |

¹ One number for both sides, or left and then right.
² One number for each spoke, in order. Repeat the name to go on over several lines.

**A missing `wobble` or `hop` is taken as 0, and the promises only hold if it really is.** If a file
has no `wobble`, its list begins "No wobble was entered. Measure it first, or the rim may end out of
true.", and doesn't say how true the rim will be. A `wobble` of all zeros counts as entered. A
missing `hop` gets no such warning.

A point is always a decimal point, so write 1030 and not `1.030`. No gauge reads so low, and a
tension that's above 0 and under 10 is refused as bad input.

## Working in the gauge's own numbers
wheels/readings.wheel has these three names, which come together in place of `tensions`:

```text
gauge 10  292   12  340   14  400   16  472   18  572   # a reading, and its newtons
gauge 20  692   22  840   24 1048   26 1320   28 1700
gauge_step 0.5

readings 22.0 22.0 22.5 23.0 22.0 20.5 24.0 19.0 25.5 21.5 12.0 25.5
readings 24.5 18.5 23.0 20.5 25.0 21.0 21.0 24.0 21.5 22.0 23.5 22.0
readings 23.0 21.0 23.5 21.5 23.0 21.0 23.5 22.0 22.5 21.0 23.0 22.5
```

- `gauge` is the chart: two or more pairs of a reading (0 to 1000) and its newtons (10 to 5000). The
  newtons rise, and reach `tension_limit`. The readings all rise or all fall. Between two pairs the
  chart follows a straight line.
- `gauge_step` (0.001 to 10) is the finest step that you can read.
- `readings` has one for each spoke, or `slack` for 0 N. One that's off the chart is bad input.

```text
Turn 2 nipples:
  spoke 17  right  loosen   3 quarter turns  from 1184 N to 969 N
    should now read 22.0 to 22.5
  spoke 11  right  tighten  8 quarter turns  from 340 N to 1100 N
    should now read 24.5

Every spoke will then stay between 161 N and 1230 N under all loads.
```

A reading is only good to half a step. A spoke's *doubt* is the most that its newtons change within
half a step either side, as far as the chart goes, and `slack` has none. A sound or finished wheel
has each spoke inside the reserve and the limit by its doubt. A line is safe if each spoke is then
under the limit by its doubt, or no tighter than it measured. The span after a list, and the remarks
"nearly slack" and "too tight", take the doubt in. The other figures don't.

**Doubt covers only the step, and not a wrong chart or a misread wobble.** Turns and loads are taken
to leave it as it is. In fact a wheel that's tighter or looser than it read also has a slightly
different stiffness, and its spokes go slack at other points. 1,230 drawn wheels that were sound or
got a list, on the chart above, were worked out again with every spoke off by its whole doubt. Two
ended over the limit under load, by 2 and 4 N, and three were over it on the way, by 1 to 3 N. None
broke its reserve. The span was missed by up to 7 N, the wobble by up to 0.07 mm, and the tensions
behind a `should now read` by up to 13 N.

Under each line is what that spoke should read straight after its own turn, with its doubt, whether
the wobble grows or not. If the chart doesn't go that far, it says `may now be off the chart`. A
tension's reading is the nearest multiple of the step, or the looser if it's halfway, and has as
many decimals as you wrote in `gauge_step`.

Even tensions, their span and the call for a stronger wheel have no doubt. Each target comes with
its reading, or with `off the chart`. If a tension within half a step of that reading would break
the reserve or the limit, with the same swings, you're told to use a finer gauge. You're also told
that if both targets have readings, and a true wheel at those wouldn't be called sound.

## Ordinary parts
The tensions are meant to be within 1 N of a plain solver's for parts in these ranges. A file may
describe other parts, and their tensions can be further off, by what's said below.

| Name | From | To |
|-|-|-|
| `spokes` | 20 | 40 |
| `rim_diameter` | 380 | 620 |
| `flange_diameter` | 40 | 100 |
| `flange_offset` | 20 | 38 |
| `spoke_diameter` | 1.5 | 2.3 |
| `thread_pitch` | 0.4 | 0.6 |
| `rim_radial` | 100 | 600 |
| `rim_lateral` | 100 | 250 |
| `rim_torsion` | 45 | 120 |
| `rim_axial` | 6000 | 15000 |

## How it works
The rim is a thin ring that bends, twists and stretches, and that the spokes' tension makes softer
sideways. The tyre spreads the road's force over 100 mm of it. The wheel is turned a degree or less
at a time under six loads: rolling, pedalling (25% of the weight, forward), braking at the hub (35%,
backward), swaying left and right (10%, sideways), and a bump. Each SIMD lane settles one angle
under one load (src/relax.stet), and a beam search looks for the turns (src/beam.stet). If it
finds none, every turn of one or two nipples is tried, with the stiffness that it would give the rim
(src/pairs.stet). The turns are put in order by settling the unloaded wheel after each line
(src/stand.stet).

A wheel of 36 spokes takes about 10 to 40 ms, and one of 144 about half a second. If the first list
gets stuck, looking for another can take a few seconds, or with `--most 24` as long as 20 s for any
number of spokes. That search gives up on lists of more than 8 nipples after a fixed amount of work,
which usually takes about 7 s (src/guide.stet). Very odd parts can take several seconds too.

**"No list was found" doesn't mean that there's none.** With ordinary parts, you get a list if one
or two nipples, of up to two whole turns each and within `--most`, would safely mend the wheel with
5 N and 0.05 mm to spare. It may be a longer list than those. What can still be missed is:
- A list of three or more nipples, even with plenty to spare. A larger `--most` sometimes finds a
  short list that a smaller one missed, and one of over 8 may take more work than is allowed.
- A list with more than two whole turns on a nipple, or with less than that to spare.
- Any list for parts that aren't ordinary.

A rim that buckles at the measured tensions, even with every spoke taut, never gets a list.

In `readings`, measuring again after a list can give a list that undoes it. Each of them is safe.

`hop` is measured from the rim's average radius. An offset that's the same all round counts as out
of true, and can change the advice.

## What's proved, and what isn't
The proofs are about the figures that the program computes, in runs that give an answer. They all
have the same gaps:
- That those figures are right, and that the right ones are printed, is only tested.
- "Under load" means at the 360 or more angles that are tried. Between two of them a tension has
  been seen about 1 N further out, so keep a reserve of a few newtons.
- A `wobble` or `hop` that wasn't entered is taken as 0.
- Doubt is only added to a spoke's own tension. A wheel that really is off by its doubt can miss
  these rules by a few newtons, as "Working in the gauge's own numbers" says.

**Proved:**
- A file is only accepted if each of its tensions is 0, or 10 N or more.
- Nothing is guessed from beyond the gauge's chart, and nothing that's on it is refused. A spoke's
  reading has to be on the chart, or `slack`.
- No spoke pushes: no tension is below zero, under load or after any line of a list.
- The test for a settled rim only passes if each spoke either pulls with its nipple on the rim or is
  slack, to 0.0001 N. Settling changes nothing where every spoke is taut.
- A spoke stays between its `low` and `high` under every load but those that fold the rim.
- A list is in whole quarter turns, and names no spoke twice. Without `--tighten-first`, each line
  is the lowest-numbered of the remaining ones that's safe.
- Putting the tightening first changes only a list's order. Its lines, `to` figures, span and wobble
  stay the same, and so does any other advice.
- If it's safe to do all the tightening and then all the loosening, each by number, that's the order
  that it gives. If not, a line only waits while it's unsafe, or else the list is called stuck and
  keeps its usual order.
- After a list, the finished wheel keeps the promised wobble, and under load it keeps the promised
  span with each spoke's doubt to spare. Both promises are inside the wheel's limits, and hold
  whether the measured wobble is fixed or grows and shrinks. `to` is for a wobble that grows and
  shrinks.
- The range of tensions behind a `should now read` allows for the spoke's doubt either way, and for
  both kinds of wobble.

**Checked on every run, and proved never to be skipped:**
- A wheel is only called sound, or suggested, if each spoke stays inside the reserve and the limit
  by its doubt, on the stand and under load, and the rim is within the allowed wobble at every
  spoke. The reserve is above zero, so none of its spokes goes slack.
- For a list, that check is made on the wheel that's predicted for those very turns. It's worked out
  for the usual order, and taken to be the same in any other. For even tensions, it's made with no
  doubt, on a rim that's true but for what they do to it. Both have your parts, load and limits.
- After each line of a list, with or without `--tighten-first`, each spoke's tension on the stand is
  under the limit by its doubt, or no more than it measured.
- A list passes those checks with both kinds of wobble, and is no longer than was asked for.
- A stronger wheel is only called for if the best even tension that was found buckles or folds the
  rim, or breaks the reserve, the limit or the allowed wobble.

**Proved in part:** when a stronger wheel is called for, no other even tension would do. That counts
only whole newtons on a centred rim, so uneven tensions or a rim that's off centre may still save
the wheel.
- The search estimates how much room each even tension leaves at the reserve and the limit. One that
  pulls the rim beyond its allowed wobble has none. It goes in steps of 10 N, and then of 1 N if the
  best of those is short by 100 N or less.
- It's proved that no step up to the limit has more room than the chosen one, unless the room dips
  by over 2 N between the two.
- The rest is only tested, on drawn wheels that only just get by: that a wheel which can be saved
  has no such dip, that steps of 1 N never make up 100 N, and that the estimate agrees with the
  check.

**Only tested:**
- Settled tensions are within 1 N of a plain solver's, over whole turns under every load, and wobble
  is within 0.01 mm. The tests use four kinds of wheel, and drawn ones with ordinary parts that
  carry 250 to 900 N. That solver builds the rim from straight beams, and shares no code with the
  program (src/plain.tests). With every ordinary part at an end of its range, a wheel that's loaded
  far past its tension limit has been seen 1.2 N off. With odd parts the program has been seen 3 N
  off on 8 to 16 spokes, and with very odd ones 23 N off in a swing of 6,600 N, or 7 N with 40
  spokes. On a rim that's close to buckling it's the plain solver that's off, by up to 16 N, since
  it has too few beams.
- The solver's arithmetic, that its angles go all the way round, and that it only gives up on a rim
  that folds.
- Which spokes are marked `SLACK`, and that `low`, `high` and the promises after a list are no wider
  than they need be.
- What a turn of a nipple does, that the two even tensions keep the rim centred, and how far they
  bend it between the spokes.
- How the wobble grows. The plain solver turns a true wheel's nipples, measures it, and follows the
  list from the wheel as it was built. A wobble that's partly fixed and partly a bend isn't tried.
- A list is only called stuck if no line is safe.
- `--tighten-first` is what turns the reordering on, and it leaves the table and the findings alone.
- The search finds a list if a few nipples were turned, and another if the first gets stuck. It
  finds one for drawn wheels that one or two nipples mend with just 5 N and 0.05 mm to spare.
- How long it takes (test/speed.sh, and slow/drawn_speed.sh, which is run by hand).
- The chart's straight lines, the size of each doubt, the rounding to a step, the two remarks, and
  when a gauge is too coarse. Drawn wheels are read with drawn gauges (src/dial.tests), and the
  plain solver has to find the printed span, readings and warning. A wheel that gets no warning is
  set to its targets' readings, and has to be called sound.
- The lines above a list, and that the rim is only promised if a `wobble` was entered.
- Reading the file and printing the report. For drawn wheels, the printed advice is read back and
  compared with the advice that was checked. The plain solver then does what's printed, line by
  line, and rides the finished wheel under every load, mostly at angles that the program didn't try.
  It does so with the wobble fixed and growing, and has to find the printed figures. It follows
  lists with `--tighten-first` too, and has to find the readings under their lines.

Both solvers assume the same physics, and neither has been compared with a real wheel.
