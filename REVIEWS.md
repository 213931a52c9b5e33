# Reviews

## 2027-01-09, at faa3c6f
One bug, which is about speed. No unsafe advice, wrong tension or panic was seen.

### What was tried
- 3,000 drawn wheels with ordinary parts, a third of them in `readings`. Each list was run again
  with `--tighten-first` and with a smaller `--most`.
- 386 of those lists were followed line by line with a solver that was written for this review, with
  the wobble fixed, and then ridden. Each kept its limit, span and wobble. The tables agreed to 3 N
  at its coarser angles, but for seven. The worst two of those agreed to rounding at the same
  angles.
- A wobble that's partly a bend and partly a 0.4 mm bump, which README.md calls untried. All of 298
  lists kept the reserve and the limit, and the allowed wobble to within 0.001 mm.
- 5,000 wheels of 8 to 144 spokes with odd parts, up to the ends of their ranges.
- 297 wheels at the load where a stronger one is first called for. No even tension within 15 N of
  the last target saved any of them.
- About 3,300 sound wheels with little to spare, after one or two of their nipples were turned.
- Each sample cut short at every character, a file given twice, a report piped back in, other line
  ends and encodings, odd numbers and steps, and bad options.

### Bug 1: `--most 24` can take minutes, where README.md says 20 s
Run `spokes --most 24` on this wheel, whose parts are all ordinary:

```text
spokes 40
cross 0 1
rim_diameter 417
flange_diameter 69
flange_offset 30 24
spoke_diameter 2.3
rim_radial 168
rim_lateral 138
rim_torsion 71
rim_axial 7413
tension_limit 1300
wobble_limit 0.3
rider 55
luggage 21
gauge  6 150  10 292  12 340  14  400  16  472  18  572
gauge 20 692  22 840  24 1048 26 1320  28 1700  30 2300
gauge_step 0.25
readings 24.0  24.5  26.75 24.25 26.75 24.75 24.75 24.75 26.75 24.0
readings 26.75 24.0  26.5  23.75 26.75 23.0  25.25 26.75 25.5  26.75
readings 25.25 slack 30    29.75 slack 28.25 20.25 slack 30    25.75
readings 19.25 22.75 30    24.25 18.75 27.0  22.5  23.5  30    22.0
wobble  0.1   0.03 -0.03 -0.08 -0.12 -0.14 -0.15 -0.14 -0.12 -0.1
wobble -0.09 -0.1  -0.11 -0.12 -0.13 -0.12 -0.08  0.0   0.14  0.3
wobble  0.48  0.62  0.69  0.74  0.84  1.01  1.25  1.49  1.65  1.7
wobble  1.64  1.51  1.3   1.04  0.78  0.56  0.41  0.31  0.25  0.18
hop     0.03  0.05  0.06  0.07  0.08  0.09  0.1   0.09  0.07  0.06
hop     0.06  0.06  0.06  0.06  0.06  0.05  0.03  0.02  0.05  0.08
hop     0.1   0.03 -0.13 -0.17 -0.07  0.03  0.09  0.03 -0.11 -0.19
hop    -0.22 -0.24 -0.23 -0.12 -0.01  0.04  0.04 -0.02 -0.06 -0.03
```

**The right answer** comes within 20 s. README.md says that looking for another list takes "with
`--most 24` as long as 20 s for any number of spokes".

**The program** printed nothing for 78 s, or 116 s on a second run, and then said to tension the
whole wheel again. Without `--most 24` it says that in 0.02 s.

A drawn wheel of 36 spokes took 46 s, and one of 144 took 112 s. All three have some spokes slack
and others far over the limit, but 1500 N is enough. The wheel in test/largest.sh takes 46 s with
`luggage 30`, `wobble_limit 0.5` and 700 N on every spoke but these:

| Spoke | 2 | 4 | 7 | 8 | 9 | 139 | 140 | 141 | 142 | 144 |
|-|-|-|-|-|-|-|-|-|-|-|
| N | 1500 | 1500 | 1100 | 0 | 0 | 1300 | 1100 | 300 | 1500 | 1100 |

### For the owner to decide
README.md or NOTES.md allows each of these, or names the gap, but each could cost a mechanic.

1. **Should a wheel be told to go to the readings that it already has?** Take wheels/readings.wheel
   with `tension_limit 1200`, `luggage 46`, no wobble, and the readings `23.5 22.0` 18 times. It's
   told to bring every spoke to 23.5 on the right and 22.0 on the left, with no word about a finer
   gauge. So a mechanic who does that and measures again gets the same answer for ever. A reading's
   doubt is its wider half step, taken both ways, while the warning goes by each half step as it is.
   Of 297 drawn wheels, 34 weren't sound at their own unwarned target readings, at some load within
   10 kg of their most.
2. **Should a stronger wheel be called for when slightly uneven tensions would do?**
   wheels/loose.wheel with `luggage 85` needs "a stronger wheel". With the tensions
   `1180 1080 1160 1060` 9 times, and the 0.1 mm off centre that they pull, it's called sound. Rule
   7 leaves that out, and on this wheel it's worth about 9 kg of luggage.
3. **May a short list depend on asking for a longer one?** wheels/readings.wheel with
   `tension_limit 1100`, `wobble_limit 0.3` and `luggage 5` gets "No list of up to 8 nipples was
   found". With `--most 12` it gets a list of 7. Of 599 drawn wheels that were told to tension it
   all again, 9 got a list of 6 to 8 from `--most 24`.
4. **May a list of one or two nipples be missed if it only just passes?** For 18 of the 3,300 wheels
   above, turning the one or two nipples back passes the program's own checks, with about 1 N or
   less to spare. Nine got a longer list, and nine were told to tension it all again. README.md said
   that only longer lists could be missed, and is corrected in the next commit.
5. **Should the report say when `--tighten-first` couldn't keep its order?** wheels/readings.wheel
   loosens first even with the option, and nothing says why. That's NOTES.md's open question.

## 2027-01-09, second review, at b764f51
One new bug, in which a short list is missed. No unsafe list, wrong tension or panic was seen. The
code hasn't changed since the review above, so its bug and its questions stand.

### What was tried
- Soft rims with ordinary parts: about 600 mm, with narrow flanges and low lateral and twisting
  stiffness. 1,001 of their lists, about half with `--tighten-first`, were followed with the plain
  solver in src/plain.tests, under both kinds of wobble. Each kept its limit on the way, and its
  span and wobble to about rounding.
- About 16,000 wheels that are known to be mended by one or two nipples, with 2.5 N or more to
  spare. For 1,281 others that got a longer list or none, every pair of nipples was scored.
- Following a list, measuring again in a gauge's steps and asking again, up to eight times.
- Leaving out the wobble or the hop of a wheel that has some, a hop that's the same all round, and a
  loose spoke that's below the chart and is entered as `slack`.
- 499 wheels, half with odd parts, within 0.02 kg of the load where a stronger one is first called
  for. No even tension from 1 N up to the limit saved any of them.
- 5,000 wheels with many spokes slack or far too tight, at the default `--most`. None took over 2 s.
- A link, a pipe, a folder, odd file names, closed input and output, a full disk, and a single core.

### Bug 2: a wheel that one nipple would mend is told to be tensioned all over again
This is an even wheel with ordinary parts, on which spoke 27 was tightened by one whole turn:

```text
spokes 36
cross 3
rim_diameter 610
flange_diameter 92
flange_offset 22 20
spoke_diameter 1.5
rim_radial 200
rim_lateral 120
rim_torsion 45
tension_limit 1200
wobble_limit 1
rider 85
luggage 52
tensions 1023 801  967 823  942 897  876 902 886 929  876 872
tensions  947 853  967 778 1034 793 1000 782 998 891  892 914
tensions  789 870 1149 838  771 933  892 853 981 804 1000 759
wobble -0.84 -0.68 -0.46 -0.19  0.08  0.33  0.53  0.66  0.71  0.66  0.53  0.33
wobble  0.08 -0.20 -0.46 -0.69 -0.84 -0.89 -0.83 -0.65 -0.35  0.03  0.46  0.89
wobble  1.26  1.52  1.61  1.52  1.26  0.89  0.46  0.03 -0.35 -0.64 -0.83 -0.89
```

**The right answer** is to loosen spoke 27 by 4 quarter turns. With `tension_limit 1250` the program
gives that very list, and promises 97 N to 1189 N and 0.15 mm. That's 11 N inside the limit of 1200,
and the plain solver agrees. README.md says that the search tries every pair of nipples, and can
only miss a longer list or one "that leaves about 1 N or less to spare".

**The program** says "No list of up to 8 nipples was found", and to bring every spoke to 819 N on
the left and 900 N on the right. `--most 24` finds no list either.

That advice is safe, but it's 36 nipples for one. 3,471 wheels were drawn with soft rims, within
15 kg of their greatest load. Each had one or two nipples overtightened, and turning them back left
5 N or more to spare. 74 were told to tension it all again, and 2 got a longer list. The most that a
missed list had to spare was 43 N, and 0.75 mm of the allowed wobble. So the gap is much wider than
question 4 above says.

### For the owner to decide
6. **Should a list be undone by the next one, for ever?** Take wheels/readings.wheel with
   `luggage 46`, no wobble, and the readings `23.5 22.5` 18 times, but 22.0 on spokes 10 and 24.
   It's told to tighten spoke 10 by a quarter turn. Spokes 6 to 14 can then read
   `22.0 24.0 22.0 23.0 23.0 23.5 22.0 24.0 22.0`, with the rest at 23.5 and 22.5. With those it's
   told to loosen spoke 10 by a quarter turn, which brings back the first readings. Each list is
   safe, but nothing tells the mechanic to stop. Of 1,612 drawn wheels that got a list in
   `readings`, 126 weren't called sound when they were measured again, and 10 went round in a
   circle.
7. **Should a list promise a wobble when none was entered?** wheels/comeback.wheel without its
   `wobble` lines is "taken to be true", and gets another list, which ends "The rim will be 0.44 mm
   out of true". On the wheel as it was measured, that list leaves 1.02 mm, where 0.50 is allowed.
   Of 1,287 drawn lists with no wobble or hop entered, 764 ended beyond the allowed wobble, and 120
   of those were further out than they began. With only the hop left out, 12 of 1,641 ended beyond
   it, and the report doesn't say that the hop was taken to be 0.
8. **Should a hop that's the same all round count as out of true?** wheels/sound.wheel with
   `hop 0.6` at every spoke is perfectly round, but it's called 0.60 mm out of true, and is told to
   tension it all again. A mechanic who doesn't zero the dial at the average gets such an offset,
   and README.md doesn't say where to zero it. With 0.45 at every spoke, wheels/comeback.wheel gets
   different turns.
