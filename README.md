# Why the Spokes Keep Breaking

`spokes` is for a mechanic whose rear wheels keep coming back with broken spokes. You enter a
wheel's parts, its measured tensions and the weight that it carries. The program loads that wheel at
every angle, and shows which spokes go slack. It then tells you to leave the wheel alone, to turn a
few nipples, to tension the whole wheel again, or to get a stronger one.

## Try it
Build the program, and run it on a sample wheel. The report begins with a row for each spoke.

```text
$ stet build -o tmp/spokes
$ tmp/spokes wheels/comeback.wheel | head -n 12
36 spokes carry 817 N, tried at 360 angles under 6 loads.
Tensions are in newtons.

spoke  side   rest  low  high  swing  rolling  0                 1400
    1  right  1040  464  1136    672      328  .......=========|=....
    2  left    860  301   975    674      326  ....=========|==......
    3  right   920  320  1042    722      341  .....=========|==.....
    4  left    880  345   998    653      310  .....========|==......
    5  right   900  324  1011    687      328  .....=========|=......
    6  left   1060  501  1175    674      326  .......=========|==...
    7  right  1270  670  1392    722      341  ..........=========|==
    8  left    380    0   498    498      310  =====|==..............  SLACK
```

`rest` is the tension on the stand. `swing` is from `low` to `high` over all the loads, and
`rolling` is the swing in every turn of the wheel on a smooth road. The bar draws the swing, with a
mark at `rest`. The report ends with what to do.

```text
$ tmp/spokes wheels/comeback.wheel | tail -n 12
Slack when braking: spoke 22.
Slack when swaying left: spokes 8, 22.
Slack when hitting a bump: spokes 8, 22.
The rim is 1.30 mm out of true, and 0.50 mm is allowed.

Turn 3 nipples:
  spoke 8   left   tighten  3 quarter turns  from 380 N to 727 N
  spoke 22  left   tighten  6 quarter turns  from 300 N to 896 N
  spoke 31  right  loosen   3 quarter turns  from 1320 N to 1041 N

Every spoke will then stay between 178 N and 1387 N under all loads.
The rim will be 0.27 mm out of true, and 0.50 mm is allowed.
```

**Do the lines in order, from the top,** and make each line's whole turn before the next. That order
keeps every spoke under its tension limit on the way, or no tighter than it measured. `from` is the
measured tension and `to` is the final one, so a spoke may pull something else just after its own
turn. The samples sound.wheel, loose.wheel and passenger.wheel get the other three answers.

- A list has at most 8 nipples. `--most N` changes that, up to 24.
- `--tighten-first` puts the lines that say `tighten` ahead of those that say `loosen`, as far as
  that's safe. If it can't keep that order, it says so above the list.
- With no file, the program reads standard input. It exits with 0 for any answer, 2 for bad input
  and 3 if its output was lost, or quietly with 141 if that's because a pipe was closed.

## Enter your own wheel
Copy a file from wheels/, and change its numbers. Each line has a name and its values, and `#`
starts a comment. The right side has the chain. Seen from there, spoke 1 is the first one clockwise
from the valve.

| Name | What it is | If it's left out |
|-|-|-|
| `spokes` | How many: a multiple of 4, from 8 to 144 | |
| `cross` ¹ | How many spokes each one crosses. One side may be radial, with 0 | |
| `first_spoke` | The flange that spoke 1 goes to, `left` or `right` | right |
| `rim_diameter` | At the nipples (ERD), mm | |
| `flange_diameter` ¹ | At the spoke holes, mm | |
| `flange_offset` ¹ | From the rim's plane, mm | |
| `spoke_diameter` | At the middle of the steel spoke, mm | 2 |
| `thread_pitch` | mm | 0.454 |
| `rim_radial`, `rim_lateral` | The rim's bending stiffness (EI), N·m² | |
| `rim_torsion` | Its twisting stiffness (GJ), N·m² | |
| `rim_axial` | Its stiffness along its length (EA), kN | 8000 |
| `tensions` ² | N, written as 1030 and not 1.030: 0 for a slack spoke, or else 10 or more | |
| `gauge`, `gauge_step`, `readings` | In place of `tensions`: see below | |
| `wobble` ² | How far the rim lies to the right of true, mm | 0 |
| `hop` ² | How far it lies outward of its average radius, mm | 0 |
| `tension_limit` | The most that a spoke may pull, even under load, N | |
| `wobble_limit` | The most wobble or hop, either way, mm | |
| `reserve` | The least that a spoke should pull under any load, N | 50 |
| `rider`, `luggage` | kg. The luggage is all on the rear wheel | |
| `bike` | kg | 20 |
| `rear_share` | The part of rider and bike that's on the rear wheel, % | 65 |
| `bump` | How many times the weight a bump presses with | 2 |

¹ One number for both sides, or left and then right.
² One number for each spoke, in order. Repeat the name to go on over several lines.

### Use your gauge's own numbers
You can enter what your tension gauge shows, in place of `tensions`, as wheels/readings.wheel does.

- `gauge` is its chart, in pairs of a reading and its newtons, such as `22 840 24 1048 28 1700`. The
  newtons have to rise, and reach `tension_limit`.
- `gauge_step` is the finest step that you can read, such as 0.5.
- `readings` has one reading for each spoke, which has to be on the chart, or `slack` for 0 N.

A reading is only good to half a step either way. What that's worth in newtons is the spoke's
*doubt*, and a list leaves room for it. Under each line, you're told what that spoke should read
straight after its own turn. Even tensions come with their readings too, and with a warning if the
gauge is too coarse to set them safely.

## What's proved, and what's only tested
The proofs are about the figures that the program computes, in runs that give an answer. That those
figures are right, and that the right ones are printed, is only tested. The limits in the next
section apply to all of this.

**These rules are proved:**
- No spoke pushes: no tension is below zero, under load or after any line of a list.
- The test for a settled rim only passes if each spoke pulls with its nipple on the rim, or is
  slack, to 0.0001 N. Settling changes nothing where every spoke is taut.
- A spoke stays between its `low` and `high` under every load but those that fold the rim.
- A list is in whole quarter turns, and names no spoke twice. Without `--tighten-first`, each line
  is the lowest-numbered of the remaining ones that's safe.
- Putting the tightening first changes only a list's order. All of the tightening comes first if
  that's safe. If not, a line only waits while it's unsafe, or else the list keeps its usual order.
- After a list, the wheel keeps the promised wobble, and the promised span with each spoke's doubt
  to spare. Both promises are inside the wheel's limits. They hold whether the measured wobble is a
  bump that stays as it is, or a bend that grows as the wheel gets tighter.
- The tensions behind a `should now read` allow for the spoke's doubt, and for both kinds of wobble.
- A file is only accepted if each tension is 0, or 10 N or more. Nothing is guessed from beyond the
  gauge's chart, and no reading that's on it is refused.

**These rules are checked on every run, and it's proved that the checks are never skipped:**
- A wheel is only called sound, or suggested, if its rim is within the allowed wobble, and each
  spoke stays inside the reserve and the limit by its doubt, on the stand and under load. So none of
  its spokes goes slack. Even tensions are checked on a straight rim, with no doubt.
- After each line of a list, each spoke is under the limit by its doubt, or no tighter than it
  measured. A list passes its checks with both kinds of wobble, and is no longer than you asked for.
- A stronger wheel is only called for if the best even tension that was found fails the check. The
  search for it goes in steps of 10 N, or of 1 N in a close call. It's proved that no other step up
  to the limit has more room, by the search's estimate, unless the room dips by over 2 N between the
  two. That this never misses an even tension that would do is only tested.

**These are only tested,** most of them on randomly drawn wheels:
- With ordinary parts, tensions are within 1 N of a plain solver's, and wobble is within 0.01 mm.
  That solver shares no code with the program (src/plain.tests). The tests cover whole turns under
  every load, what a turn of a nipple does, how a wobble grows, and even tensions.
- The plain solver does what's printed, line by line, and then rides the wheel. It has to find the
  printed figures and readings. `--tighten-first` has to reorder the list, and change nothing else
  but its readings and a warning.
- With ordinary parts, you get a list if one or two nipples, of up to two whole turns each and
  within `--most`, would safely mend the wheel with 5 N and 0.05 mm to spare. It may be longer.
- The program only gives up on a rim that folds, or on an order in which no line is safe. Its spans
  are no wider than they need be.
- Tests also cover reading the file, the chart's arithmetic, the size of each doubt, the report's
  remarks and warnings, and the time that it takes (test/speed.sh, and slow/drawn_speed.sh by hand).

## Limits
**The model**
- Both solvers assume the same physics, and neither has been compared with a real wheel.
- "Under load" means at the 360 or more angles that are tried. Between two of them a tension has
  been seen about 1 N further out, so keep a reserve of a few newtons.
- The 1 N of accuracy is for *ordinary parts*. Those have 20 to 40 `spokes`, `rim_diameter` 380 to
  620, `flange_diameter` 40 to 100, `flange_offset` 20 to 38, `spoke_diameter` 1.5 to 2.3,
  `thread_pitch` 0.4 to 0.6, `rim_radial` 100 to 600, `rim_lateral` 100 to 250, `rim_torsion` 45 to
  120 and `rim_axial` 6000 to 15000. The drawn wheels that test it carry 250 to 900 N.
- With all of those at an end of their range, a badly overloaded wheel has been seen 1.2 N off. Odd
  parts have been 3 N off on 8 to 16 spokes, and very odd ones 23 N in a swing of 6,600 N, or 7 N on
  40 spokes. On a rim that's close to buckling, it's the plain solver that's off, by up to 16 N.

**What you measure**
- **A missing `wobble` or `hop` is taken as 0, and the promises only hold if it really is.** A list
  warns you of a missing `wobble`, but not of a missing `hop`.
- `hop` is measured from the rim's average radius. An offset that's the same all round counts as out
  of true, and can change the advice.
- A wobble that's partly a bump and partly a bend isn't tested.
- Doubt covers only the gauge's step, and not a wrong chart or a misread wobble. It's only added to
  a spoke's own tension, so a wheel that really is off by its doubt can just miss a promise. Of
  1,230 such wheels, two ended over the limit by 4 N at most, three were over it on the way by 3 N
  at most, and none broke its reserve. The span was missed by up to 7 N, the wobble by up to
  0.07 mm, and the tensions behind a `should now read` by up to 13 N.
- In `readings`, measuring again after a list can give a list that undoes it. Each of them is safe.

**The advice**
- The wobble limit, the reserve and the riding loads apply to the finished wheel alone. On the way,
  the rim may be further out and a spoke may go slack. The finished wheel is worked out for the
  usual order, and taken to be the same in any other.
- On a wheel that's close to its limit, `--tighten-first` may still loosen first, or change
  direction more than once.
- **"No list was found" doesn't mean that there's none.** The search can miss a list of three or
  more nipples, one with over two whole turns on a nipple, one with less than 5 N or 0.05 mm to
  spare, and any list for odd parts. A larger `--most` may find a short list that a smaller one
  missed, and a list of over 8 nipples may be missed to save time.
- A rim that buckles at the measured tensions, even with every spoke taut, never gets a list.
- Even tensions and their span take a straight rim for granted, and have no doubt. Nipples alone
  can't both true a bent rim and keep them even, so straighten or replace it.
- The call for a stronger wheel counts only even tensions, in whole newtons, on a centred rim.
  Uneven tensions, or a rim that's off centre, may still save the wheel.

**Time**
- A wheel of 36 spokes takes about 10 to 40 ms, and one of 144 about half a second. If the first
  list has no safe order, looking for another can take a few seconds, or up to 20 s with
  `--most 24`. Very odd parts can take several seconds too.

## How it works
The rim is a thin ring that bends, twists and stretches, and that the spokes' tension makes softer
sideways (src/flex.stet). The tyre spreads the road's force over 100 mm of it. The wheel is turned a
degree or less at a time under six loads: rolling, pedalling (25% of the weight, forward), braking
at the hub (35%, backward), swaying left and right (10%, sideways), and a bump. Each SIMD lane
settles one angle under one load (src/relax.stet).

To follow the code, start at src/advice.stet, which chooses among the four answers. src/planner.stet
runs the searches for a list, and src/plan.stet checks what they propose. src/answer.stet works out
the rest of what you're told, and src/report.stet words it. NOTES.md has the finer rules.
