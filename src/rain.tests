test "rain that the soil can't absorb runs off" {
  (intake, infiltration) = each((9.0, 2.0), (0.5, 0.5), (-1e-17, 0.0))
  split = Split(2.0, intake)
  expect split.infiltration == infiltration and split.runoff == 2.0 - infiltration
}
