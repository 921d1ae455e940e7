# Reviews

## 2027-01-07, of da16811
Two bugs, neither of them in the sensors.

### Bug 1: a summary says COMPLETE beside another run's unfinished tables
Set a run's folder aside while it's going, and start a changed scenario under the old name:

    sed 's/"max_s": 900/"max_s": 200/' examples/season.json > tmp/a.json
    sed 's/"max_s": 900/"max_s": 60/; s/"cm_per_h": 0.3/"cm_per_h": 0.1/' examples/season.json > tmp/b.json
    tmp/main tmp/a.json tmp/out & first=$!
    sleep 1; mv tmp/out tmp/out.old
    tmp/main tmp/b.json tmp/out & second=$!
    wait $first; kill $second

**Right:** the first run finishes its own tables, or exits with 3. The second run's stay INCOMPLETE.
NOTES.md says that results only look complete if the run reached its end (rule 4), and that a run won't
write into a folder that another is using.

**Seen:** the first run exits with 0. tmp/out has its summary, `COMPLETE: simulated 2880 h`, beside a
`flows.csv` and `profiles.csv` that are the *second* scenario's, and end at about 750 h. The same goes
for `sensors.csv`. The first run's whole tables are left in tmp/out.old, named INCOMPLETE.
- If the second run isn't killed, it exits with 3, on "no such file or folder". The folder then looks
  whole, but its summary has 27.2 cm of rain and its flows have 25.2 cm.
- The tables are mixed up the same way if the folder is a link, such as `latest`, that's pointed at a
  new folder for the second run. Deleting the folder instead is caught.

### Bug 2: infiltration and drainage through a thin, buried clay band break rule 7
This is 2 mm of clay loam over 1.5 cm of clay, with a fifth of its usual conductivity, over sandy loam:

    {"layers": [
      {"thickness_cm": 0.2, "initial": {"head_cm": -100},
       "soil": {"theta_r": 0.095, "theta_s": 0.41, "alpha_per_cm": 0.019, "n": 1.31, "ks_cm_per_h": 0.26}},
      {"thickness_cm": 1.5, "initial": {"head_cm": -100},
       "soil": {"theta_r": 0.068, "theta_s": 0.38, "alpha_per_cm": 0.008, "n": 1.09, "ks_cm_per_h": 0.04}},
      {"thickness_cm": 10, "initial": {"head_cm": -30},
       "soil": {"theta_r": 0.065, "theta_s": 0.41, "alpha_per_cm": 0.075, "n": 1.89, "ks_cm_per_h": 4.42}}],
     "rain": [{"from_h": 0, "to_h": 48, "cm_per_h": 1}], "bottom": "free_drainage", "duration_h": 48,
     "balance_tolerance_cm": 0.001, "flows_every_h": 2, "profiles_every_h": 48}

| At 48 h | Right | Rule 7 allows | Seen, as COMPLETE |
|-|-|-|-|
| Infiltration, in cm | 2.530 | up to 2.677 | **2.736** |
| Drainage, in cm | 2.221 | up to 2.352 | **2.398** |
| The steady flow, in cm/h | 0.05206 | | 0.05640 |

The right flow comes from integrating Darcy's law up the column, with none of this program's code. The
right totals are this program's at a `cell_cm` of 0.004 and a `max_s` of 7.5, where its flow is 0.05207.

These soils are within README.md's range, and this isn't the exception for first drainage. Infiltration
is outside the allowance from 16 h on, and both gaps keep growing. README.md says that buried clay
passes up to 2% too much. Here it's 8%, and the worst that I found was 9%.

Plain textures miss too, both from -100 cm with free drainage, in 1 cm/h throughout:
- 1 mm of loam, 1.5 cm of clay and 20 cm of sandy loam take in 5.82 cm in 24 h, for 5.51.
- 1 cm of sandy clay loam, 1.5 cm of silty clay and 10 cm of loamy sand, which starts at -20 cm, take in
  4.55 cm in 96 h, for 4.29.

### For the owner to decide
README.md names each of these, but the run gives no warning.
- **Any run deletes a `sensors.csv` from its folder, even if it has no sensors.** I put a probe log of
  that name there and ran examples/storm.json, which exited with 0 and left no log. The ticket says
  that such scenarios "work as they do today", and it's a likely name for your own logs. Should a run
  refuse a file that it didn't write?
- **A sensor can be far off as a front passes it,** which is when you'd compare it with a probe. In 30 cm
  of loam at -15000 cm, in 1 cm/h, one at 15 cm reads a water content of 0.147 at 4.75 h. With cells 16
  times finer and steps of 3 s, it's still dry, at 0.088.
- **First drainage,** which you've accepted, can be further off than in README.md's examples. The column
  above with 1 mm of loam has drained 0.51 cm at 17 h, for 0.39. That's three times the allowance.

### What else I tried, and found nothing in
- 1,500 random columns of the twelve textures, with every kind of bottom and start, both losses and
  awkward report intervals. All finished. Their sensors had the flows' times and the right layers, and
  matched a separate interpolation of the profiles.
- 1,500 more, with peat, gravel, very uniform soils, a negative `l` and steps of up to an hour. All finished.
- Sensors on and beside boundaries and the bottom, in runs that stop early, and lists that aren't valid.
  Scenarios that are cut short, doubled, piped in, or have a repeated field.
- Full, very dry and 10 m columns, and an `n` of 1.01.
- Evaporation and roots over a water table, and fronts that creep through roots, for up to 120 days or at
  0.12 cm/h. Against cells eight times finer, the worst used 64% of the allowance.
- Two runs into one folder, a kill and a rerun, one folder inside another, and links to the scenario and
  the folder. A `summary.txt` that links out of the folder is refused, and its target is left alone.
