# Notes

## Rules that must always hold
1. A spoke never pushes: it pulls, or it's slack.
2. The tensions that I'm shown are the ones that a plain solver finds, within tolerance. That's 1 N
   for ordinary parts, which README.md lists. Odd parts may be further off.
3. I'm only asked for whole quarter turns, on a short list that names no spoke twice.
4. No line of a list takes a spoke over its tension limit, even if the spoke is off by its doubt.
   One that was over it already, or within its doubt of it, never gets tighter than it began.
5. A wheel that's called sound, or that's finished as I was advised, keeps every limit. Its rim is
   inside the allowed wobble, and each spoke is between the reserve and the limit, on the stand and
   on the road, so none goes slack. It also keeps any printed span and wobble, to within rounding.
   After a list, that holds whether the measured wobble grows or not. But for even tensions, it
   holds with each spoke off by its doubt, which is a plain addition that no turn or load changes.
6. Straight after its own turn, a spoke that's off by its doubt reads within the printed range.
7. I'm not told to buy a stronger wheel when even tension would save this one. That counts only
   even tensions, in whole newtons, on a centred rim, and with no doubt.
8. Nothing that a gauge couldn't read is used. A tension above 0 and under 10 N is refused, and no
   reading or tension is ever guessed from beyond the gauge's chart.
9. `--tighten-first` only changes the order of a list and the readings under its lines, and adds
   one line whenever the order isn't the one that I asked for.
10. I'm never told how true the rim will be unless I entered its wobble.
11. If both even targets have readings and no warning, a true wheel at those readings is called
    sound.
12. With ordinary parts, if one or two nipples, of up to two whole turns each and within `--most`,
    would safely mend my wheel with 5 N and 0.05 mm to spare, I get a list.

## Other rules
- Wobble is the furthest that the rim lies from true at any spoke hole, sideways or up and down,
  with no load. So a rim that's pulled off centre counts too. A mechanic who reads it from one
  extreme to the other should enter half of that.
- If a wheel is strong enough but no short list is found, the answer is to tension it all again.
- A nipple's turn has no limit.
- A line isn't safe if the rim would buckle or not settle after it, or a nipple would lift 5 mm off
  the rim, since the model then has no tensions to check.
- A rim that would only buckle once a spoke is slack may get a list of one or two nipples, if its
  first line ends that.
- Measured tensions are taken as they are, even if a gauge's error leaves them out of balance.
- A spoke that measures 0 N is taken to be only just slack, so the advice is to take that up first.
- The two spokes after the valve lean away from it, as they do in any normally laced wheel.
- A wheel that's over a limit as it's measured gets advice even if no spoke goes slack.
- The first search that finds a list wins, even if a later one would find a shorter list. A search
  gives the shortest list that it finds, and among those the one that leaves the wheel most even.
- The work that's allowed for a long list is counted, and not timed, so a slower machine gives the
  same answer.
- An even tension is the one with the most room at both limits, in steps of 10 N on the tight side,
  or of 1 N if none of those will do. The other side's is rounded to whole newtons, and the lower
  tension wins a tie.
- Even tensions bend even a perfect rim between its spokes, most of all with 16 or fewer. Only those
  that leave it inside the allowed wobble count, and if none will do, a stronger wheel is needed.
- A load is left out of the table, and the wheel isn't sound, if it lifts a nipple 5 mm off the rim
  or the rim is still moving after 100,000 sweeps.
- A wheel that's radial on both sides is refused, since the model can't drive it.
- Each number has a wide range, which is there to catch a wrong unit. The message gives the range.
- A reading needn't be a multiple of `gauge_step`, and a pair of `gauge` may be split over two
  lines.
- A step with an exponent has the decimals that it would have without one, so 5e-1 has one.
- If a chart doesn't end on a multiple of the step, a tension that's on the chart may be given a
  reading up to half a step past that end, since that's what the gauge would show. A file with that
  reading is refused, so if it's a target's and the other has one too, the gauge is too coarse.
- A target that's off the chart has no reading, so only the other side's can be too coarse.
