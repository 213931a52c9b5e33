By these figures the rim buckles at the measured tensions, or will once a spoke
is slack. If the wheel is still straight, check the rim's stiffness.

No list of up to 8 nipples was found to mend this wheel, but it's strong
enough. True it, and bring every spoke to:
  753 N on the left
  1000 N on the right

Every spoke will then stay between 287 N and 1154 N under all loads.
If the rim won't run true at these tensions, straighten or replace it.
