# Notes

## Open questions
1. Is it all right that a long list can be missed to save time? With `--most` over 8, the second
   search gives up after about 7 s. Of 500 drawn hard wheels, one has a list of 18 lines just past
   that, and 17 took too long to tell.
2. Questions 2, 3, 6 and 8 in REVIEWS.md are still open: uneven tensions in place of a stronger
   wheel, a short list that needs a larger `--most`, lists in `readings` that undo each other, and
   a hop that's the same all round.

## Rules that must always hold
1. A spoke never pushes: it pulls, or it's slack.
2. The tensions that I'm shown are the ones that a plain solver finds, within tolerance. That's 1 N
   for ordinary parts, which README.md lists. Odd parts may be further off.
3. I'm only asked for whole quarter turns, on a short list that names no spoke twice. A nipple's
   turn has no limit.
4. Following the advice never takes a spoke over its tension limit, at any line of a list. A spoke
   that began over the limit never goes above its measured tension. With `readings`, that holds with
   each spoke off by its doubt: it's under the limit, or no tighter than it began.
5. Following the advice ends in a sound wheel, so with the rim inside its allowed wobble.
6. If I'm told that a wheel is sound, or will be, then none of its spokes goes slack.
7. I'm not told to buy a stronger wheel when even tension would save this one. That counts only
   even tensions, in whole newtons, on a centred rim, and with no doubt.
8. A tension that no gauge could read, above 0 and under 10 N, is refused and never gets advice.
9. After a list, the finished wheel stays within the printed span and the printed wobble, to within
   rounding, whether the measured wobble grows or not.
10. A wheel that's called sound, or finished from a list, keeps its reserve, its limit and any
    printed span with each spoke off by its doubt, either way. Turns and loads leave a doubt as it
    is: in all of these rules, it's a plain addition to the spoke's own tension.
11. Straight after its own turn, a spoke that's off by its doubt reads within the printed range.
12. No reading or tension is ever guessed from beyond the gauge's chart.
13. `--tighten-first` only changes the order of a list and the readings under its lines, and adds
    one line whenever the order isn't the one that I asked for. It never changes the turns, or the
    table and findings above the advice. Without it, nothing changes.
14. I'm never told how true the rim will be unless I entered its wobble.
15. If both even targets have readings and no warning, a true wheel at those readings is called
    sound.
16. With ordinary parts, if one or two nipples, of up to two whole turns each and within `--most`,
    would safely mend my wheel with 5 N and 0.05 mm to spare, I get a list.

## Other rules
- A finished wheel keeps the tension limit both on the stand and on the road.
- Wobble is the furthest that the rim lies from true at any spoke hole, sideways or up and down,
  with no load. So a rim that's pulled off centre counts too. A mechanic who reads it from one
  extreme to the other should enter half of that.
- If a wheel is strong enough but no short list is found, the answer is to tension it all again.
- A line isn't safe if the rim would buckle or not settle after it, or a nipple would lift 5 mm off
  the rim, since the model then has no tensions to check.
- A rim that buckles as it's measured gets no list, since no line is safe on it. One that only would
  once a spoke is slack may get a list of one or two nipples, if its first line ends that.
- Measured tensions are taken as they are, even if a gauge's error leaves them out of balance.
- A spoke that measures 0 N is taken to be only just slack, so the advice is to take that up first.
- The two spokes after the valve lean away from it, as they do in any normally laced wheel.
- A wheel that's over a limit as it's measured gets advice even if no spoke goes slack, and the
  advice has to bring it inside every limit.
- The shortest list that's found wins. Among those, it's the one that leaves the wheel most even.
  If the order of work gets stuck on it, the same goes for the lists that a second search finds.
- The search of every pair of nipples only runs if the others find no list, so it never shortens
  one.
- To answer within 20 s, the second search gives up on lists of more than 8 nipples after a fixed
  amount of work. It doesn't go by the clock, so a slower machine gives the same answer.
- With `--tighten-first`, the lines that say `tighten` go ahead of those that say `loosen`, and
  lower-numbered spokes go first within each kind. Rule 4 outranks that, so each line is the first
  remaining one in that order that's safe. If that gets stuck, the list keeps its usual order.
- An even tension is the one with the most room at both limits, in steps of 10 N on the tight side,
  or of 1 N if none of those will do. The other side's is rounded to whole newtons, and the lower
  tension wins a tie.
- Even tensions bend even a perfect rim between its spokes, most of all with 16 or fewer. Only those
  that leave it inside the allowed wobble count, and if none will do, a stronger wheel is needed.
- A load is left out of the table, and the wheel isn't sound, if it lifts a nipple 5 mm off the rim
  or the rim is still moving after 100,000 sweeps.
- A wheel that's radial on both sides is refused, since the model can't drive it.
- Each number has a wide range, which is there to catch a wrong unit. The message gives the range.
- A reading needn't be a multiple of `gauge_step`, and a pair of `gauge` may be split over two
  lines.
- A step with an exponent has the decimals that it would have without one, so 5e-1 has one.
- If a chart doesn't end on a multiple of the step, a tension that's on the chart may be given a
  reading up to half a step past that end, since that's what the gauge would show. A file with that
  reading is refused, so if it's a target's and the other has one too, the gauge is too coarse.
- A target that's off the chart has no reading, so only the other side's can be too coarse.
