#!/bin/sh
# Expects an answer within 20 s, with --most 24, for drawn wheels of the kind that's hardest to put
# in order: some spokes slack and others far over the limit. It takes a few minutes.
#
#     stet build -o tmp/spokes && PROGRAM=tmp/spokes slow/drawn_speed.sh
set -eu

# Prints the wheel for a seed. It has 20 to 144 spokes, and a stiffer rim if it has many.
wheel() {
  awk -v seed="$1" '
    function draw(low, high) {
      state = state * 16807 % 2147483647
      return low + (high - low) * state / 2147483647
    }

    BEGIN {
      state = seed * 48271 * 977 % 2147483647
      count = 4 * int(draw(5, 37))
      scale = count > 50 ? count / 50 : 1
      limit = draw(1000, 1500)
      print "spokes", count
      print "cross", int(draw(0, count / 8)), int(draw(1, count / 8))
      print "rim_diameter", draw(380, 620)
      print "flange_diameter", draw(40, 100)
      print "flange_offset", draw(28, 45)
      print "spoke_diameter", draw(1.5, 2.3)
      print "rim_radial", draw(100, 600)
      print "rim_lateral", scale * draw(100, 250)
      print "rim_torsion", scale * draw(45, 120)
      print "rim_axial", scale * draw(6000, 15000)
      print "tension_limit", limit
      print "wobble_limit", draw(0.3, 1)
      print "rider", draw(40, 100)
      print "luggage", draw(0, 25)
      usual = limit * draw(0.6, 0.8)
      for (spoke = 0; spoke < count; spoke++) tensions[spoke] = usual
      stretch = draw(8, 20)
      for (left = draw(6, 16); left > 0; left--) {
        tensions[int(draw(0, stretch))] = draw(0, 1) < 0.35 ? 0 : limit * draw(1.05, 1.6)
      }

      for (spoke = 0; spoke < count; spoke++) print "tensions", tensions[spoke]
    }'
}

for seed in $(seq 60); do
  wheel "$seed" | (ulimit -t 20; "$PROGRAM" --most 24 --tighten-first > /dev/null) || {
    echo "seed $seed got no answer in 20 s"
    exit 1
  }
done
