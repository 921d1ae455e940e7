{
  "layers": [
    {
      "thickness_cm": 30,
      "soil": {"theta_r": 0.078, "theta_s": 0.43, "alpha_per_cm": 0.036, "n": 1.56, "ks_cm_per_h": 1.04},
      "initial": {"head_cm": -60}
    },
    {
      "thickness_cm": 70,
      "soil": {"theta_r": 0.095, "theta_s": 0.41, "alpha_per_cm": 0.019, "n": 1.31, "ks_cm_per_h": 0.26},
      "initial": {"head_cm": -60}
    }
  ],
  "rain": [
    {"from_h": 120, "to_h": 130, "cm_per_h": 0.3},
    {"from_h": 400, "to_h": 404, "cm_per_h": 1},
    {"from_h": 800, "to_h": 812, "cm_per_h": 0.2},
    {"from_h": 1100, "to_h": 1102, "cm_per_h": 2},
    {"from_h": 1900, "to_h": 1901, "cm_per_h": 6},
    {"from_h": 2300, "to_h": 2324, "cm_per_h": 0.2},
    {"from_h": 2700, "to_h": 2706, "cm_per_h": 0.5}
  ],
  "evaporation": [
    {"from_h": 0, "to_h": 720, "cm_per_h": 0.01},
    {"from_h": 720, "to_h": 2160, "cm_per_h": 0.004},
    {"from_h": 2160, "to_h": 2880, "cm_per_h": 0.006}
  ],
  "transpiration": [
    {"from_h": 240, "to_h": 720, "cm_per_h": 0.005},
    {"from_h": 720, "to_h": 2160, "cm_per_h": 0.018},
    {"from_h": 2160, "to_h": 2880, "cm_per_h": 0.008}
  ],
  "roots": {"depth_cm": 60, "shape": "tapered"},
  "bottom": "free_drainage",
  "duration_h": 2880,
  "timestep": {"max_s": 900},
  "balance_tolerance_cm": 0.001,
  "flows_every_h": 24,
  "profiles_every_h": 240
}
