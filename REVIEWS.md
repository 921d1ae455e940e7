# Reviews
The mixed results, the deleted log, the showers and the buried clay have since been fixed. The owner
left the other points as they are, and README.md gives them as limits.

## 2027-01-07, of 72acd24
Two more bugs, the second a small one. The code hasn't changed since the review below, so its two stand.

### Bug 1: one-minute showers break rule 7, and most of their runoff goes missing
This is plain clay at wilting point, at the default settings. Every 3 h it gets 0.4 mm in a minute, as a
rain gauge's log by the minute or a misting timer would give:

    python3 -c 'import json; print(json.dumps({
      "layers": [{"thickness_cm": 20, "initial": {"head_cm": -15000},
        "soil": {"theta_r": 0.068, "theta_s": 0.38, "alpha_per_cm": 0.008, "n": 1.09, "ks_cm_per_h": 0.2}}],
      "rain": [{"from_h": h, "to_h": h + 1 / 60, "cm_per_h": 2.4} for h in range(3, 120, 3)],
      "evaporation": [{"from_h": 0, "to_h": 120, "cm_per_h": 0.02}],
      "bottom": "free_drainage", "duration_h": 120, "balance_tolerance_cm": 0.001,
      "flows_every_h": 12, "profiles_every_h": 120}))' > tmp/showers.json
    tmp/main tmp/showers.json tmp/showers

| At 120 h, in cm | Right | Rule 7 allows | Seen, as COMPLETE |
|-|-|-|-|
| Infiltration | 1.386 | up to 1.475 | **1.510** |
| Evaporation | 1.233 | up to 1.315 | **1.323** |
| Runoff | 0.174 | | **0.050** |

The right totals are from a solver that shares no code with this one, and moved by 0.0001 when its cells
and steps were halved. This program agrees with it to 0.001 at a `cell_cm` of 0.125 and a `max_s` of 1.
Finer cells alone don't help. README.md's check of your own run does show the error.

The soil is a USDA texture, and no front drains, so rule 7's exception doesn't apply. Other soils miss too:
- Sandy clay (0.1, 0.38, 0.027, 1.23, 0.12) in those showers has **no runoff at all**, for 0.105 cm. It
  takes in 1.560 cm, for 1.455.
- With a shower every hour and 0.06 cm/h of evaporation, it takes in 4.605 cm for 4.271, and evaporates
  4.079 cm for 3.813. Its runoff is 0.155 cm, for 0.489.

Of 144 such scenarios on fine soils, 9 were outside the allowance against steps of 4 s. All nine had
showers of one minute. Those with showers of two or five minutes were inside it.

### Bug 2: transpiration after the end isn't ignored
Add this to examples/storm.json, which lasts 12 h:

    "roots": {"depth_cm": 20}, "transpiration": [{"from_h": 100, "to_h": 200, "cm_per_h": 0.01}]

**Right:** the same profiles and totals, with the extra columns and lines at 0. NOTES.md says that periods
after the end are ignored, and README.md that cells are split only "if roots take water".

**Seen:** nothing transpires, but each profile has 173 cells for 96, so its rows no longer line up with the
other run's. Drainage is 0.559201 cm for 0.559583. The totals are well inside rule 7.

### For the owner to decide
- **The season's `"max_s": 900` can lose all the runoff of a short shower,** with no warning. Give the sandy
  clay above 0.6 cm/h for 15 minutes a day, for 30 days, with 0.02 cm/h of evaporation. Its runoff is 0,
  for 0.18 cm. README.md does say to check against a shorter `max_s`. Should rule 7 cover runoff too?
- **Plain clay can stop a run at the moment that a closed column fills.** Take 6 m of the clay above at
  -100 cm, over `"no_flow"`, in 0.19 cm/h, just under its `ks_cm_per_h`. It stops at 45.99 h, as "the
  timestep got too small". So does 1.5 m at the `cell_cm` of 0.125 that README.md's check asks for, and
  so does silty clay. The stop is clearly marked, and its advice works: the 6 m finish with 2000
  iterations. But README.md warns only of an `n` near 1.01 and of very coarse soils.
- **The pressure in gravel that's sealed between two liners can be wrong,** in a COMPLETE run. These soils
  are far outside those that README.md names. Put 50 cm with a `ks_cm_per_h` of 3600 between two 30 cm
  layers of silty clay with 0.000002. Start with the water table at the surface, in 1 cm/h, over a head
  of 0. At 24 h, the head at 55.25 cm is 37.9 cm, and with 36000 it's 53.2. With 30 or 360 it's 25.1, and
  that conductivity shouldn't matter.

### What else I tried, and found nothing in
- Steady evaporation from a water table, in 381 columns of up to three layers, against a separate
  integration of Darcy's law. The worst was 0.9% off.
- About 550 columns against cells four or eight times finer: water rising into dry soil, suction at the
  bottom, laminated soil, mulches, waterlogged roots, and drainage that changes sign. The worst used 69%
  of the allowance.
- 1,800 random columns with day and night rates, unusual stress heads and dry heads, cells of up to 20 cm
  and steps of up to a day. All finished.
- A year of rain by the minute (22 s), 30 years (12 s), 200 layers (5 s), 30 m of sand (31 s), and starts
  just above `theta_r`. All finished, inside their balance.
- A limit on file size, INT, TERM and HUP, and a folder, a pipe or a link in a table's place. Hard-linked
  copies of earlier results, and odd or empty folder names. None left results that wrongly looked complete.
- Scenarios with a byte order mark, in UTF-16, with two starts or two bottoms, or with huge numbers. None
  caused a panic.

## 2027-01-07, of da16811
Two bugs, neither of them in the sensors.

### Bug 1: a summary says COMPLETE beside another run's unfinished tables
Set a run's folder aside while it's going, and start a changed scenario under the old name:

    sed 's/"max_s": 900/"max_s": 200/' examples/season.json > tmp/a.json
    sed 's/"max_s": 900/"max_s": 60/; s/"cm_per_h": 0.3/"cm_per_h": 0.1/' examples/season.json > tmp/b.json
    tmp/main tmp/a.json tmp/out & first=$!
    sleep 1; mv tmp/out tmp/out.old
    tmp/main tmp/b.json tmp/out & second=$!
    wait $first; kill $second

**Right:** the first run finishes its own tables, or exits with 3. The second run's stay INCOMPLETE.
NOTES.md says that results only look complete if the run reached its end (rule 4), and that a run won't
write into a folder that another is using.

**Seen:** the first run exits with 0. tmp/out has its summary, `COMPLETE: simulated 2880 h`, beside a
`flows.csv` and `profiles.csv` that are the *second* scenario's, and end at about 750 h. The same goes
for `sensors.csv`. The first run's whole tables are left in tmp/out.old, named INCOMPLETE.
- If the second run isn't killed, it exits with 3, on "no such file or folder". The folder then looks
  whole, but its summary has 27.2 cm of rain and its flows have 25.2 cm.
- The tables are mixed up the same way if the folder is a link, such as `latest`, that's pointed at a
  new folder for the second run. Deleting the folder instead is caught.

### Bug 2: infiltration and drainage through a thin, buried clay band break rule 7
This is 2 mm of clay loam over 1.5 cm of clay, with a fifth of its usual conductivity, over sandy loam:

    {"layers": [
      {"thickness_cm": 0.2, "initial": {"head_cm": -100},
       "soil": {"theta_r": 0.095, "theta_s": 0.41, "alpha_per_cm": 0.019, "n": 1.31, "ks_cm_per_h": 0.26}},
      {"thickness_cm": 1.5, "initial": {"head_cm": -100},
       "soil": {"theta_r": 0.068, "theta_s": 0.38, "alpha_per_cm": 0.008, "n": 1.09, "ks_cm_per_h": 0.04}},
      {"thickness_cm": 10, "initial": {"head_cm": -30},
       "soil": {"theta_r": 0.065, "theta_s": 0.41, "alpha_per_cm": 0.075, "n": 1.89, "ks_cm_per_h": 4.42}}],
     "rain": [{"from_h": 0, "to_h": 48, "cm_per_h": 1}], "bottom": "free_drainage", "duration_h": 48,
     "balance_tolerance_cm": 0.001, "flows_every_h": 2, "profiles_every_h": 48}

| At 48 h | Right | Rule 7 allows | Seen, as COMPLETE |
|-|-|-|-|
| Infiltration, in cm | 2.530 | up to 2.677 | **2.736** |
| Drainage, in cm | 2.221 | up to 2.352 | **2.398** |
| The steady flow, in cm/h | 0.05206 | | 0.05640 |

The right flow comes from integrating Darcy's law up the column, with none of this program's code. The
right totals are this program's at a `cell_cm` of 0.004 and a `max_s` of 7.5, where its flow is 0.05207.

These soils are within README.md's range, and this isn't the exception for first drainage. Infiltration
is outside the allowance from 16 h on, and both gaps keep growing. README.md says that buried clay
passes up to 2% too much. Here it's 8%, and the worst that I found was 9%.

Plain textures miss too, both from -100 cm with free drainage, in 1 cm/h throughout:
- 1 mm of loam, 1.5 cm of clay and 20 cm of sandy loam take in 5.82 cm in 24 h, for 5.51.
- 1 cm of sandy clay loam, 1.5 cm of silty clay and 10 cm of loamy sand, which starts at -20 cm, take in
  4.55 cm in 96 h, for 4.29.

### For the owner to decide
README.md names each of these, but the run gives no warning.
- **Any run deletes a `sensors.csv` from its folder, even if it has no sensors.** I put a probe log of
  that name there and ran examples/storm.json, which exited with 0 and left no log. The ticket says
  that such scenarios "work as they do today", and it's a likely name for your own logs. Should a run
  refuse a file that it didn't write?
- **A sensor can be far off as a front passes it,** which is when you'd compare it with a probe. In 30 cm
  of loam at -15000 cm, in 1 cm/h, one at 15 cm reads a water content of 0.147 at 4.75 h. With cells 16
  times finer and steps of 3 s, it's still dry, at 0.088.
- **First drainage,** which you've accepted, can be further off than in README.md's examples. The column
  above with 1 mm of loam has drained 0.51 cm at 17 h, for 0.39. That's three times the allowance.

### What else I tried, and found nothing in
- 1,500 random columns of the twelve textures, with every kind of bottom and start, both losses and
  awkward report intervals. All finished. Their sensors had the flows' times and the right layers, and
  matched a separate interpolation of the profiles.
- 1,500 more, with peat, gravel, very uniform soils, a negative `l` and steps of up to an hour. All finished.
- Sensors on and beside boundaries and the bottom, in runs that stop early, and lists that aren't valid.
  Scenarios that are cut short, doubled, piped in, or have a repeated field.
- Full, very dry and 10 m columns, and an `n` of 1.01.
- Evaporation and roots over a water table, and fronts that creep through roots, for up to 120 days or at
  0.12 cm/h. Against cells eight times finer, the worst used 64% of the allowance.
- Two runs into one folder, a kill and a rerun, one folder inside another, and links to the scenario and
  the folder. A `summary.txt` that links out of the folder is refused, and its target is left alone.
