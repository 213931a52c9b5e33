# Notes

## Open questions
- **Is the tension limit for a wheel on the stand, or on the road?** The spec doesn't say, so it has
  to hold for both. A rim maker's figure is for the stand, so entering that errs on the safe side.
- **What is wobble?** Here it's the furthest that the rim lies from true at any spoke hole, sideways
  or up and down, with no load. So a rim that's pulled off centre counts too. A mechanic who reads
  it from one extreme to the other should enter half of that.
- **What if the wheel is strong enough, but no short list mends it,** as when every spoke is loose?
  The spec's only other answer is a stronger wheel, which would be untrue. So there's a third
  answer: tension the whole wheel again, to these figures.
- **Which loads?** The spec gives only weights. The riding loads in README.md are our estimates for
  the rear wheel of a town bike, and a mechanic should look them over.

## Rules that must always hold
1. A spoke never pushes: it pulls, or it's slack.
2. The tensions that I'm shown are the ones that a plain solver finds, within tolerance.
3. I'm only asked for whole quarter turns, on a short list that names no spoke twice.
4. Following the advice never takes a spoke over its tension limit.
5. Following the advice never takes the rim beyond its allowed wobble.
6. If I'm told that a wheel is sound, or will be, then none of its spokes goes slack.
7. I'm not told to buy a stronger wheel when even tension would save this one.
