# Reviews

## 2027-01-09, at faa3c6f
One bug, which is about speed. No unsafe advice, wrong tension or panic was seen.

### What was tried
- 3,000 drawn wheels with ordinary parts, a third of them in `readings`. Each list was run again
  with `--tighten-first` and with a smaller `--most`.
- 386 of those lists were followed line by line with a solver that was written for this review, with
  the wobble fixed, and then ridden. Each kept its limit, span and wobble. The tables agreed to 3 N
  at its coarser angles, but for seven. The worst two of those agreed to rounding at the same
  angles.
- A wobble that's partly a bend and partly a 0.4 mm bump, which README.md calls untried. All of 298
  lists kept the reserve and the limit, and the allowed wobble to within 0.001 mm.
- 5,000 wheels of 8 to 144 spokes with odd parts, up to the ends of their ranges.
- 297 wheels at the load where a stronger one is first called for. No even tension within 15 N of
  the last target saved any of them.
- About 3,300 sound wheels with little to spare, after one or two of their nipples were turned.
- Each sample cut short at every character, a file given twice, a report piped back in, other line
  ends and encodings, odd numbers and steps, and bad options.

### Bug 1: `--most 24` can take minutes, where README.md says 20 s
Run `spokes --most 24` on this wheel, whose parts are all ordinary:

```text
spokes 40
cross 0 1
rim_diameter 417
flange_diameter 69
flange_offset 30 24
spoke_diameter 2.3
rim_radial 168
rim_lateral 138
rim_torsion 71
rim_axial 7413
tension_limit 1300
wobble_limit 0.3
rider 55
luggage 21
gauge  6 150  10 292  12 340  14  400  16  472  18  572
gauge 20 692  22 840  24 1048 26 1320  28 1700  30 2300
gauge_step 0.25
readings 24.0  24.5  26.75 24.25 26.75 24.75 24.75 24.75 26.75 24.0
readings 26.75 24.0  26.5  23.75 26.75 23.0  25.25 26.75 25.5  26.75
readings 25.25 slack 30    29.75 slack 28.25 20.25 slack 30    25.75
readings 19.25 22.75 30    24.25 18.75 27.0  22.5  23.5  30    22.0
wobble  0.1   0.03 -0.03 -0.08 -0.12 -0.14 -0.15 -0.14 -0.12 -0.1
wobble -0.09 -0.1  -0.11 -0.12 -0.13 -0.12 -0.08  0.0   0.14  0.3
wobble  0.48  0.62  0.69  0.74  0.84  1.01  1.25  1.49  1.65  1.7
wobble  1.64  1.51  1.3   1.04  0.78  0.56  0.41  0.31  0.25  0.18
hop     0.03  0.05  0.06  0.07  0.08  0.09  0.1   0.09  0.07  0.06
hop     0.06  0.06  0.06  0.06  0.06  0.05  0.03  0.02  0.05  0.08
hop     0.1   0.03 -0.13 -0.17 -0.07  0.03  0.09  0.03 -0.11 -0.19
hop    -0.22 -0.24 -0.23 -0.12 -0.01  0.04  0.04 -0.02 -0.06 -0.03
```

**The right answer** comes within 20 s. README.md says that looking for another list takes "with
`--most 24` as long as 20 s for any number of spokes".

**The program** printed nothing for 78 s, or 116 s on a second run, and then said to tension the
whole wheel again. Without `--most 24` it says that in 0.02 s.

A drawn wheel of 36 spokes took 46 s, and one of 144 took 112 s. All three have some spokes slack
and others far over the limit, but 1500 N is enough. The wheel in test/largest.sh takes 46 s with
`luggage 30`, `wobble_limit 0.5` and 700 N on every spoke but these:

| Spoke | 2 | 4 | 7 | 8 | 9 | 139 | 140 | 141 | 142 | 144 |
|-|-|-|-|-|-|-|-|-|-|-|
| N | 1500 | 1500 | 1100 | 0 | 0 | 1300 | 1100 | 300 | 1500 | 1100 |

### For the owner to decide
README.md or NOTES.md allows each of these, or names the gap, but each could cost a mechanic.

1. **Should a wheel be told to go to the readings that it already has?** Take wheels/readings.wheel
   with `tension_limit 1200`, `luggage 46`, no wobble, and the readings `23.5 22.0` 18 times. It's
   told to bring every spoke to 23.5 on the right and 22.0 on the left, with no word about a finer
   gauge. So a mechanic who does that and measures again gets the same answer for ever. A reading's
   doubt is its wider half step, taken both ways, while the warning goes by each half step as it is.
   Of 297 drawn wheels, 34 weren't sound at their own unwarned target readings, at some load within
   10 kg of their most.
2. **Should a stronger wheel be called for when slightly uneven tensions would do?**
   wheels/loose.wheel with `luggage 85` needs "a stronger wheel". With the tensions
   `1180 1080 1160 1060` 9 times, and the 0.1 mm off centre that they pull, it's called sound. Rule
   7 leaves that out, and on this wheel it's worth about 9 kg of luggage.
3. **May a short list depend on asking for a longer one?** wheels/readings.wheel with
   `tension_limit 1100`, `wobble_limit 0.3` and `luggage 5` gets "No list of up to 8 nipples was
   found". With `--most 12` it gets a list of 7. Of 599 drawn wheels that were told to tension it
   all again, 9 got a list of 6 to 8 from `--most 24`.
4. **May a list of one or two nipples be missed if it only just passes?** For 18 of the 3,300 wheels
   above, turning the one or two nipples back passes the program's own checks, with about 1 N or
   less to spare. Nine got a longer list, and nine were told to tension it all again. README.md said
   that only longer lists could be missed, and is corrected in the next commit.
5. **Should the report say when `--tighten-first` couldn't keep its order?** wheels/readings.wheel
   loosens first even with the option, and nothing says why. That's NOTES.md's open question.
