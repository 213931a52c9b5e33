#!/bin/sh
# Runs the largest wheel, with the longest list, through the built program, $PROGRAM.
set -eu

# Prints a wheel of 144 spokes. Every seventh has the first tension, and the rest have the second.
wheel() {
  cat <<END
spokes 144
cross 8
rim_diameter 600
flange_diameter 92
flange_offset 45
rim_radial 300
rim_lateral 400
rim_torsion 200
rim_axial 20000
tension_limit 1000
wobble_limit 1
rider 120
luggage $3
END
  for spoke in $(seq 144); do
    if [ $((spoke % 7)) = 0 ]; then echo "tensions $1"; else echo "tensions $2"; fi
  done
}

expect_advice() {
  wheel "$1" "$2" "$3" | "$PROGRAM" --most 24 > out
  [ "$(grep -cE '^ *[0-9]+  (left|right) ' out)" = 144 ] || { cat out; exit 1; }
  grep -qF "$4" out || { echo "expected '$4', but got:"; tail out; exit 1; }
}

expect_advice 600 600 30 'The wheel is sound.'
expect_advice 100 600 30 'Turn 20 nipples:'
expect_advice 0 0 30 "it's strong"
expect_advice 0 0 500 'A stronger wheel is needed.'

# Loosening any of these twenty tightens another, so the second search runs to its end.
expect_advice 1050 600 30 "it's strong"

# Twenty loose spokes are read in the finest step on a chart of 999 pairs, with 5 N to a unit.
{
  wheel 20 120 30 | sed 's/^tensions/readings/'
  for reading in $(seq 2 1000); do echo "gauge $reading $((5 * reading))"; done
  echo 'gauge_step 0.001'
} | "$PROGRAM" --most 24 > out
[ "$(grep -c 'should now read' out)" = 20 ] || { tail -n 50 out; exit 1; }

# Twelve loose spokes and twelve tight ones get a list of 24 lines, of both kinds.
{
  wheel 0 0 30 | grep -v '^tensions'
  for spoke in $(seq 144); do
    case $((spoke % 12)) in
      0) echo 'tensions 100' ;;
      5) echo 'tensions 960' ;;
      *) echo 'tensions 600' ;;
    esac
  done
} > mixed
"$PROGRAM" --most 24 mixed > usual
"$PROGRAM" --most 24 --tighten-first mixed > out
grep -qF 'Turn 24 nipples:' out || { tail -n 30 out; exit 1; }
kinds=$(awk '/^  spoke/ { print $4 }' out | uniq | tr '\n' ' ')
[ "$kinds" = 'tighten loosen ' ] || { tail -n 30 out; exit 1; }
[ "$(sort out)" = "$(sort usual)" ] || { diff usual out; exit 1; }
