import ./textures { Texture }
import ./tolerance { is_close }

test "Feddes' factor is a straight line between the stress heads, and 0 outside them" {
  (head, factor) = each(
    (5.0, 0.0),
    (-10.0, 0.0),
    (-13.75, 0.25),
    (-25.0, 1.0),
    (-400.0, 1.0),
    (-2300.0, 0.75),
    (-8000.0, 0.0),
    (-1e9, 0.0),
  )
  expect Roots { depth: 1.0 }.factor(head) == factor
}

test "a cell has the roots that lie between its faces" {
  cells = Column([Texture.loam.layer(6.0, :head(-100.0))], 1.0).cells[14..18]  // from 1 to 5 cm
  (shape, shares) = each((Shape.uniform, [0.4, 0.2, 0.0, 0.0]), (:tapered, [0.32, 0.04, 0.0, 0.0]))
  for index, cell in cells {
    expect is_close(Roots { depth: 2.5, shape }.draw(cell, -100.0), shares[index], 1e-12)
  }
}

type Hundredths = Int where 1 <= it <= 500

test "the shares total 1 on any grid, wherever the roots end" (
  upper: Hundredths,
  lower: Hundredths,
  size: Hundredths,
  reach: Hundredths,
  shape: Shape,
) {
  layers = [upper, lower].map(it => Texture.loam.layer(F64(it) / 100.0, :head(-100.0)))
  depth = each(F64(upper + lower) / 100.0 * F64(reach) / 500.0, 1e-300)
  column = Column(layers, F64(size) / 100.0, each(none, some(depth)))
  shares = column.cells.map(cell => Roots { depth, shape }.draw(cell, -100.0))
  expect is_close(shares.sum(), 1.0, 1e-12) and shares.all(share => share >= 0.0)
}

test "no depth makes up for another's stress" {
  layers = [-5.0, -100.0, -4200.0, -9000.0, -100.0].map(it => Texture.loam.layer(2.0, :head(it)))
  taken = Roots { depth: 8.0 }.transpiration(Column(layers, 0.5), 2.0)
  expect is_close(taken.actual, 2.0 * (0.0 + 1.0 + 0.5 + 0.0) / 4.0, 1e-12)
}
