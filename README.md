# Why the Spokes Keep Breaking

`spokes` loads a measured rear wheel at every angle, shows how far each spoke's tension swings and
which spokes go slack, and suggests which nipples to turn.

    stet build -o tmp/spokes
    tmp/spokes wheels/comeback.wheel

```text
spoke  side   rest  low  high  swing  rolling  0                 1400
    …
    7  right  1270  670  1392    722      341  ..........=========|==
    8  left    380    0   498    498      310  =====|==..............  SLACK
    9  right   820  241   916    675      328  ...=========|==.......
    …
Slack when braking: spoke 22.
Slack when swaying left: spokes 8, 22.
Slack when hitting a bump: spokes 8, 22.
The rim is 1.30 mm out of true, and 0.50 mm is allowed.

Turn 3 nipples:
  spoke 8   left   tighten  3 quarter turns  from 380 N to 726 N
  spoke 22  left   tighten  6 quarter turns  from 300 N to 894 N
  spoke 31  right  loosen   3 quarter turns  from 1320 N to 1040 N

Every spoke will then stay between 179 N and 1387 N under all loads.
The rim will be 0.27 mm out of true, and 0.50 mm is allowed.
```

`swing` is from `low` to `high` over all the loads, and `rolling` is the swing in every turn of the
wheel on a smooth road. The bar draws the swing, with a mark at the tension on the stand.

**Do the lines in order, from the top,** and make each line's whole turn before the next. A line is
safe if, with it and those above it done, no spoke on the stand pulls more than `tension_limit`. A
spoke that measured over the limit may stay over it on the way, but never above what it measured.
Each line is the lowest-numbered remaining spoke that's safe to turn at that point. A list on which
that rule gets stuck isn't suggested, and another is looked for, which may be longer.

The wobble limit, the reserve and the riding loads apply to the finished wheel alone. On the way,
the rim may be further out and a spoke may go slack. `from` is the measured tension and `to` is the
final one, so a spoke may read something else just after its own turn.

The other wheels in wheels/ get the other answers: leave it alone, tension the whole wheel again,
or get a stronger one. A list has at most 8 nipples, and `--most N` changes that, up to 24. With no
file, it reads standard input. It exits with 0 for any answer, 2 for bad input and 3 if its output
was lost.

## Entering a wheel
Copy a file from wheels/. Each line has a name and its numbers, and `#` starts a comment. The right
side has the chain. Seen from there, spoke 1 is the first one clockwise from the valve.

| Name | What it is | If it's left out |
|-|-|-|
| `spokes` | How many: a multiple of 4, from 8 to 144 | |
| `cross` ¹ | How many spokes each one crosses. One side may be radial, with 0 | |
| `first_spoke` | The flange that spoke 1 goes to, `left` or `right` | right |
| `rim_diameter` | At the nipples (ERD), mm | |
| `flange_diameter` ¹ | At the spoke holes, mm | |
| `flange_offset` ¹ | From the rim's plane, mm | |
| `spoke_diameter` | At the middle of the steel spoke, mm | 2 |
| `thread_pitch` | mm | 0.454 |
| `rim_radial`, `rim_lateral` | The rim's bending stiffness (EI), N·m² | |
| `rim_torsion` | Its twisting stiffness (GJ), N·m² | |
| `rim_axial` | Its stiffness along its length (EA), kN | 8000 |
| `tensions` ² | N | |
| `wobble` ² | How far the rim lies to the right of true, mm | 0 |
| `hop` ² | How far it lies outward, mm | 0 |
| `tension_limit` | The most that a spoke may pull, even under load, N | |
| `wobble_limit` | The most wobble or hop, either way, mm | |
| `reserve` | The least that a spoke should pull under any load, N | 50 |
| `rider`, `luggage` | kg. The luggage is all on the rear wheel | |
| `bike` | kg | 20 |
| `rear_share` | The part of rider and bike that's on the rear wheel, % | 65 |
| `bump` | How many times the weight a bump presses with | 2 |

¹ One number for both sides, or left and then right.
² One number for each spoke, in order. Repeat the name to go on over several lines.

## How it works
The rim is a thin ring that bends, twists and stretches, and that the spokes' tension makes softer
sideways. The tyre spreads the road's force over 100 mm of it. The wheel is turned a degree or less
at a time under six loads: rolling, pedalling (25% of the weight, forward), braking at the hub (35%,
backward), swaying left and right (10%, sideways), and a bump. Each SIMD lane settles one angle
under one load (src/relax.stet), and a beam search looks for the turns (src/search.stet). They're put
in order by settling the unloaded wheel after each line (src/stand.stet).

A wheel of 36 spokes takes about 10 to 30 ms, and one of 144 about half a second at most. If the first
list gets stuck, looking for another can take a few tenths of a second, or several seconds for 144
spokes with `--most 24`. Very odd parts can take several seconds too.

## What's proved, and what isn't
**Proved:** a list of adjustments is in whole quarter turns, and names no spoke twice.

**Checked on every run:**
- No spoke's tension is below zero.
- A wheel is only called sound, or suggested, if its computed tensions stay between the reserve and
  the limit at every angle and load, and its rim is within the allowed wobble at every spoke. It's
  proved that no advice skips this check, and that a list is checked on the wheel that's predicted
  for that very list.
- After each line of a list, no spoke's computed tension on the stand is over the limit, or over
  what it measured if that's more. It's proved that no list skips this check.
- A list is no longer than was asked for.

**Only tested:**
- Settled tensions are within 1 N of a plain solver's, and wobble within 0.01 mm, on four kinds of
  wheel with random tensions and turns. That solver builds the rim from straight beams, and shares
  no code with the program (src/plain.tests). It also follows the advice line by line, to see that
  it does no harm.
- Each line is the lowest-numbered safe one, and a list is only called stuck if no line is safe.
- The search finds a list if a few nipples were turned, and another if the first gets stuck, though
  it can miss one that exists.
- A stronger wheel is only called for if no even tension will do.
- Reading the file and printing the report, including that the lines are printed in their order.

Both solvers assume the same physics, and neither has been compared with a real wheel.
