{
  "layers": [{
    "thickness_cm": 2,
    "soil": {"theta_r": 0.1, "theta_s": 0.4, "alpha_per_cm": 0.04, "n": 1.5, "ks_cm_per_h": 1},
    "initial": {"head_cm": 0}
  }],
  "rain": [{"from_h": 0, "to_h": 9, "cm_per_h": 3}],
  "bottom": "free_drainage",
  "duration_h": 2.5, "flows_every_h": 1, "profiles_every_h": 1.5,
  "balance_tolerance_cm": 0.0001, "cell_cm": 1,
  "timestep": {"first_s": 1800, "max_s": 1800},
  "picard": {}
}
