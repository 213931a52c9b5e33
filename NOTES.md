# Notes

## Rules that must always hold
1. A spoke never pushes: it pulls, or it's slack.
2. The tensions that I'm shown are the ones that a plain solver finds, within tolerance. That's 1 N
   for ordinary parts, which README.md lists. Odd parts may be further off.
3. I'm only asked for whole quarter turns, on a short list that names no spoke twice.
4. No line of a list takes a spoke over its tension limit, even if the spoke is off by its doubt.
   One that was over it already, or within its doubt of it, never gets tighter than it began.
5. A wheel that's called sound, or that's finished as I was advised, keeps every limit. Its rim is
   inside the allowed wobble, and each spoke is between the reserve and the limit, on the stand and
   on the road, so none goes slack. It also keeps any printed span and wobble, to within rounding.
   After a list, that holds whether the measured wobble grows or not. Except at even tensions, it
   holds with each spoke off by its doubt, which is a plain addition that no turn or load changes.
6. Straight after its own turn, a spoke that's off by its doubt reads within the printed range.
7. I'm not told to buy a stronger wheel when even tension would save this one. That counts only
   even tensions, in whole newtons, on a centred rim, and with no doubt.
8. Nothing that a gauge couldn't read is used. A tension above 0 and under 10 N is refused, and no
   reading or tension is ever guessed from beyond the gauge's chart.
9. `--tighten-first` only changes the order of a list and the readings under its lines, and adds
   one line whenever the order isn't the one that I asked for.
10. I'm never told how true the rim will be unless I entered its wobble.
11. If both even targets have readings and no warning, a true wheel at those readings is called
    sound.
12. With ordinary parts, if one or two nipples, of up to two whole turns each and within `--most`,
    would safely mend my wheel with 5 N and 0.05 mm to spare, I get a list.

## Other rules
### The file
- Each number has a wide range, which is there to catch a wrong unit. The message gives the range.
  A point is always a decimal point.
- A wheel that's radial on both sides is refused, since the model can't drive it.
- The two spokes after the valve lean away from it, as they do in any normally laced wheel.
- Measured tensions are taken as they are, even if a gauge's error leaves them out of balance.
- Wobble is the furthest that the rim lies from true at any spoke hole, sideways or up and down,
  with no load. So a rim that's pulled off centre counts too. A mechanic who reads it from one
  extreme to the other should enter half of that. A `wobble` of all zeros counts as entered.

### The table
- A load is left out of the table, and the wheel isn't sound, if it lifts a nipple 5 mm off the rim
  or the rim is still moving after 100,000 sweeps.
- The remarks "nearly slack" and "too tight" take a spoke's doubt in, and its figures don't.

### A list
- A wheel that's over a limit as it's measured gets advice even if no spoke goes slack.
- A spoke that measures 0 N is taken to be only just slack, so the advice is to take that up first.
- A nipple's turn has no limit.
- The first search that finds a list wins, even if a later one would find a shorter list. A search
  gives the shortest list that it finds, and among those the one that leaves the wheel most even.
- The work that's allowed for a long list is counted, and not timed, so a slower machine gives the
  same answer.
- A list on which the order of work gets stuck isn't suggested. Another is looked for, which may be
  longer.
- With `--tighten-first`, lower-numbered spokes go first within each kind of line. Rule 4 outranks
  that order, so each line is the first remaining one in it that's safe.
- A line isn't safe if the rim would buckle or not settle after it, or a nipple would lift 5 mm off
  the rim, since the model then has no tensions to check.
- A rim that would only buckle once a spoke is slack may get a list of one or two nipples, if its
  first line ends that.
- `to` is for a wobble that grows and shrinks, and has no doubt. The span and the wobble below a
  list are the worse of what the two kinds of wobble give.

### Even tensions
- If a wheel is strong enough but no short list is found, the answer is to tension it all again.
  That always ends with what to do if the rim won't run true, since a gauge's error can hide a bend.
- An even tension is the one with the most room at both limits, in steps of 10 N on the tight side,
  or of 1 N if none of those will do. The other side's is rounded to whole newtons, and the lower
  tension wins a tie.
- Even tensions bend even a perfect rim between its spokes, most of all with 16 or fewer. Only those
  that leave it inside the allowed wobble count, and if none will do, a stronger wheel is needed.

### A gauge
- A chart has two or more pairs, which may be split over lines anywhere. Its readings all rise or
  all fall, and between two pairs it follows a straight line. `gauge`, `gauge_step` and `readings`
  come together, and a reading needn't be a multiple of the step.
- A spoke's doubt is the most that its newtons change within half a step either side, as far as the
  chart goes. `slack` has none.
- A tension's reading is the nearest multiple of the step, or the looser if it's halfway. It has as
  many decimals as `gauge_step` was written with, or would be without an exponent, so 5e-1 has one.
- If the chart doesn't go far enough, a line says `may now be off the chart`, and a target says
  `off the chart`. Such a target has no reading, so only the other side's can be too coarse.
- A gauge is too coarse if a tension within half a step of a target's reading would break the
  reserve or the limit, with the same swings, or if rule 11 wouldn't hold without the warning.
- If a chart doesn't end on a multiple of the step, a tension that's on the chart may be given a
  reading up to half a step past that end, since that's what the gauge would show. A file with that
  reading is refused, so if it's a target's and the other has one too, the gauge is too coarse.
