{
  "layers": [
    {
      "thickness_cm": 15,
      "soil": {"theta_r": 0.065, "theta_s": 0.41, "alpha_per_cm": 0.075, "n": 1.89, "ks_cm_per_h": 4.42},
      "initial": {"water_content": 0.15}
    },
    {
      "thickness_cm": 25,
      "soil": {"theta_r": 0.095, "theta_s": 0.41, "alpha_per_cm": 0.019, "n": 1.31, "ks_cm_per_h": 0.26},
      "initial": {"head_cm": -100}
    }
  ],
  "rain": [
    {"from_h": 0, "to_h": 2, "cm_per_h": 1},
    {"from_h": 2, "to_h": 4, "cm_per_h": 3}
  ],
  "bottom": "free_drainage",
  "duration_h": 12,
  "balance_tolerance_cm": 0.001,
  "flows_every_h": 0.25,
  "profiles_every_h": 2
}
