# Notes

## Rules that must always hold
1. A step that fails to settle leaves no trace in my results, and is tried again at half the length.
2. If that half would be shorter than my smallest step, the run stops and tells me why.
3. The change in stored water is infiltration less drainage, evaporation and transpiration, within
   my tolerance. Once it's off by more, the run stops as incomplete.
4. Results only look complete if the run reached its end with the balance inside my tolerance. The
   tables beside a COMPLETE summary are whole and from that run.
5. All of my rain either soaks in or runs off, and neither amount is ever negative.
6. The profiles and flows are those of the Richards equation for the soil that I described.
7. Thin layers, buried bands, dry soils and short showers get those flows without my tuning the grid.
   At the default settings, infiltration, drainage, evaporation and transpiration are within 5% plus
   0.02 cm, for the soils that README.md names. That leaves out drainage just as a wetting front first
   drains from any column, and showers of about a second on clay that's cut a hundredfold. README.md
   gives both as limits, under Accuracy.
8. No cell is thicker than `cell_cm`, or holds two soils.
9. Over any stretch of a run, evaporation and transpiration are each from zero to their potential,
   and their totals never fall.
10. Roots take nothing from soil that's below them, too wet or too dry.
11. All twelve textures finish a month's drought followed by a cloudburst.
12. Adding sensors changes nothing in my flows, profiles or summary.
13. A sensor's reading comes only from its own layer's cells, as they are at that row's time.
14. A run never removes or overwrites a probe log of mine.

## Other rules
The scenario:
- An unknown field is refused. A refused scenario leaves earlier results untouched.
- No water seeps out of the surface, so a bottom head or a water table above the surface is refused.
  So is a starting `head_cm` above 0, and a starting water content at or below `theta_r`.
- Periods in one list that overlap or are out of order are refused. Any after the end are checked,
  and then add no water and take none.
- `roots` and `dry_surface_head_cm` are checked even if no period uses them, and then do nothing.
  `"roots": null` is the same as leaving it out.
- `"sensors_cm": null` is refused, since it isn't a list.
- A sensor that misses the bottom, or where two layers meet, by under 1e-12 of that depth counts as
  being there. So one at 0.3 cm is below layers of 0.1 and 0.2 cm, however their sum is rounded.
- If `first_s` is left out and 1 s isn't between `min_s` and `max_s`, the nearer of those is used.
- Times are rounded to a microsecond, and go up to a billion hours. A column has at most a million
  cells of `cell_cm`, not counting the finer ones at its edges, in thin or shallow layers, or among
  roots. The spec gives neither limit.

The run:
- Rain that the soil can't absorb runs off at once, so there's no pond.
- Drainage is negative when water comes up from a fixed head at the bottom.
- A step may be shorter than `min_s` in order to land on a report or a change of rain or of either
  potential rate. If it fails, the run stops.
- The mismatch is signed, so an early gain and a later loss can cancel.
- The step that takes the balance past the tolerance is kept, so the last row shows the drift.

The results:
- The tables have the start, each multiple of their interval, and the last time that was reached.
- The tables have 10 significant digits, with 15 for times and 4 for the mismatch.
- A period adds the losses' columns and lines even if its rate is 0 or it comes after the end.
- Earlier results are removed even if the disk is too full for this run to write anything.
- A run won't write into a folder that another run is using, or over its own scenario file.
- A run keeps to its folder if a link to that is repointed. It exits with 3 if the folder is deleted,
  or if one of its tables is moved or replaced.
- If a file takes a table's final name during a run, it's left, and the run ends with exit 3.
- A `sensors.csv` is also mine if it's empty, is a link, or has a byte order mark or a CR in its first
  line, since no run writes those. If it can't be read, the run exits with 3 and changes nothing.
