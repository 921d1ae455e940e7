# Notes

## Open questions
- **Is the "cumulative mismatch" signed?** Here it's the change in storage since the start, less
  all that entered, plus all that left, and its size is compared with a tolerance in cm after every
  step. So an early gain and a later loss can cancel, if neither passes the tolerance.
- **Can water stand on the surface?** The spec counts rain that the soil can't absorb as runoff, so
  here it runs off at once. There's no pond, and no evaporation.
- **How plain does Picard iteration have to be?** With conductivities simply frozen, it stalls on
  ponded loam and most finer soils. So it's damped in cells that are just short of saturation. That
  changes how the answer is reached, and not the equations that it has to meet.

## Rules that must always hold
1. A step that fails to settle leaves no trace in my results, and is tried again at half the length.
2. If that half would be shorter than my smallest step, the run stops and tells me why.
3. The run never goes on once the water balance is off by more than my tolerance.
4. Results only look complete if the run reached its end with the balance inside my tolerance.
5. All of my rain either soaks in or runs off, and neither amount is ever negative.
6. The profiles and flows are those of the Richards equation for the soil that I described.
