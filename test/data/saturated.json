{
  "layers": [{
    "thickness_cm": 4,
    "soil": {"theta_r": 0.05, "theta_s": 0.5, "alpha_per_cm": 0.03, "n": 1.6, "ks_cm_per_h": 2},
    "initial": {"head_cm": 0}
  }],
  "rain": [{"from_h": 0, "to_h": 6, "cm_per_h": 5}],
  "bottom": "free_drainage",
  "duration_h": 4, "flows_every_h": 1, "profiles_every_h": 4,
  "balance_tolerance_cm": 0.001, "cell_cm": 1,
  "timestep": {"first_s": 3600, "max_s": 3600}
}
