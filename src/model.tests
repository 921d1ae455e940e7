// A slow, fine-grained solver to judge the real one by. It shares none of its numerical code, and
// differs in method: it has nodes on the layers' edges in place of cells, curves that are read from
// tables, and Newton's iteration.
import ./column { Layer }
import ./flow { Bottom }
import ./roots { Roots }
import ./soil { Soil }
import ./textures { Texture }
import ./tolerance { is_close }

// What limits the losses.
pub data Cover { dry_head: F64 = -100_000.0, roots: Roots? = none }

// Each curve is a straight line between these heads, which lie 3% apart, and at each loss's
// corners.
fn heads_for(cover: Cover) -> List<F64> {
  var heads = List.filled_by(650, k => -3e4 * F64(0.97).powi(k - 50))
  heads.extend([0.0, 1e4, cover.dry_head, 0.9999 * cover.dry_head])
  if cover.roots is some(given) { heads.extend(given.stress_heads) }
  heads.sort()
  heads.dedup()
  heads
}

fn feddes_factor(roots: Roots?, head: F64) -> F64 {
  [first, second, third, fourth] = roots?.stress_heads else return 0.0
  min((head - first) / (second - first), (head - fourth) / (third - fourth)).clamp(0.0, 1.0)
}

// The share of the roots in this length of soil, from their density at its middle.
fn roots_in(roots: Roots?, top: F64, length: F64) -> F64 {
  given = roots else return 0.0
  rooted = (given.depth - top).clamp(0.0, length)
  rooted / given.depth * match given.shape {
    :uniform => 1.0
    :tapered => 2.0 * (1.0 - (top + rooted / 2.0) / given.depth)
  }
}

// An open end passes this many cm/h for each cm of head, which all but fixes that head.
const openness = 1e5

// `potential` is the integral of the conductivity over the head. `smooth` is the conductivity
// without its last leap to saturation, and is the part that's safe to average between two nodes.
data Curves {
  content: List<F64> = [],
  conductivity: List<F64> = [],
  smooth: List<F64> = [],
  potential: List<F64> = [],
}

// The textbook's curves, written out again so that the answers owe nothing to the solver's.
fn saturation_of(soil: Soil, head: F64) -> F64 {
  (1.0 + (soil.alpha * max(-head, 0.0)).pow(soil.n)).pow(1.0 / soil.n - 1.0)
}

pub fn content_of(soil: Soil, head: F64) -> F64 {
  soil.theta_r + (soil.theta_s - soil.theta_r) * saturation_of(soil, head)
}

pub fn conductivity_of(soil: Soil, head: F64) -> F64 {
  m = 1.0 - 1.0 / soil.n
  saturation = saturation_of(soil, head)
  soil.ks * saturation.sqrt() * (1.0 - (1.0 - saturation.pow(1.0 / m)).pow(m)).powi(2)
}

fn curves_of(soil: Soil, heads: [F64]) -> Curves {
  var curves = Curves {}, potential = 0.0, last = heads[0]
  for head in heads {
    potential += conductivity_of(soil, (head + last) / 2.0) * (head - last)
    curves.content.push(content_of(soil, head))
    curves.conductivity.push(conductivity_of(soil, head))
    curves.smooth.push(conductivity_of(soil, min(head, -0.05)))
    curves.potential.push(potential)
    last = head
  }

  curves
}

// A head, which lies between heads[piece] and the next. Those are `low` and `high`.
data Node { head: F64, piece: Int, low: F64, high: F64 }

fn Model.node_in(self, piece: Int, head: F64) -> Node {
  Node { head, piece, low: @heads[piece], high: @heads[piece + 1] }
}

fn Model.node_at(self, head: F64) -> Node {
  @node_in(@heads.partition_point(it => it <= head) - 1, head)
}

// A quantity, and its slope against one node's head.
data Term { value: F64, slope: F64 }

fn Node.on(self, curve: [F64]) -> Term {
  slope = (curve[@piece + 1] - curve[@piece]) / (@high - @low)
  Term { value: curve[@piece] + slope * (@head - @low), slope }
}

// The soil between a node and the next.
data Gap { layer: Int, length: F64 }

data Model {
  heads: List<F64>,
  evaporating: List<F64>,  // a curve that leaps from 0 to 1 just above the dry head
  transpiring: List<F64>,  // the curve of Feddes' factor
  curves: List<Curves> = [],
  gaps: List<Gap> = [],
  root_shares: List<F64> = [0.0],  // for each node
  weather: Spell = Spell { rain: 0.0, hours: 0.0 },
  bottom: Bottom,
}

// What a node holds, and its part in the flows above and below it. A gap's flow is the upper node's
// `down` less the lower node's `up`.
data Parts { water: Term, up: Term, down: Term, evaporation: Term, uptake: Term }

fn Term.plus(self, factor: F64, other: Term) -> Term {
  Term { value: @value + factor * other.value, slope: @slope + factor * other.slope }
}

const nothing = Term { value: 0.0, slope: 0.0 }

fn Model.parts(self, index: Int, node: Node) -> Parts {
  overflow = if node.low < 0.0 { nothing } else { Term { value: node.head, slope: 1.0 } }
  var water = nothing, up = nothing, down = nothing, evaporation = nothing, uptake = nothing
  if index == 0 {
    up = up.plus(openness, overflow)
    evaporation = evaporation.plus(@weather.evaporation, node.on(@evaporating))
  } else {
    gap = @gaps[index - 1]
    curves = @curves[gap.layer]
    water = water.plus(gap.length / 2.0, node.on(curves.content))
    up = up.plus(1.0 / gap.length, node.on(curves.potential)).plus(-0.5, node.on(curves.smooth))
  }

  if @gaps.get(index) is some(gap) {
    curves = @curves[gap.layer]
    water = water.plus(gap.length / 2.0, node.on(curves.content))
    down = node.on(curves.conductivity)
      .plus(1.0 / gap.length, node.on(curves.potential))
      .plus(-0.5, node.on(curves.smooth))
  } else {
    down = match @bottom {
      :free_drainage => node.on(@curves[@curves.size - 1].conductivity)
      :no_flow => nothing
      :seepage_face => down.plus(openness, overflow)
      :head(head) => Term { value: openness * (node.head - head), slope: openness }
    }
  }

  if @weather.transpiration > 0.0 {
    uptake = uptake.plus(@weather.transpiration * @root_shares[index], node.on(@transpiring))
    uptake.slope = max(uptake.slope, 0.0)  // `move` needs a stiffness that's above 0.
  }

  Parts { water, up, down, evaporation, uptake }
}

// How much more a node stores and sends away for each cm that its head rises.
fn Parts.stiffness(self, hours: F64) -> F64 {
  @water.slope / hours + @up.slope + @down.slope + @evaporation.slope + @uptake.slope
}

// Walks along the curves until the node stores and sends away `extra` more.
fn Model.move(self, index: Int, edit node: Node, extra: F64, hours: F64) {
  var left = extra
  loop {
    stiffness = @parts(index, node).stiffness(hours)
    next = if extra > 0.0 { node.piece + 1 } else { node.piece - 1 }
    edge = @heads[max(next, node.piece)]
    room = (edge - node.head) * stiffness
    if left.abs() <= room.abs() {
      if left != 0.0 { node.head += left / stiffness }
      return
    }

    if not (0 <= next < @heads.size - 1) { return }
    left -= room
    node = @node_in(next, edge)
  }
}

pub data Totals {
  infiltration: F64 = 0.0,
  drainage: F64 = 0.0,
  evaporation: F64 = 0.0,
  transpiration: F64 = 0.0,
}

data Progress { nodes: List<Node>, water: List<F64>, totals: Totals }

// One backward Euler step, or two of half the length if it doesn't converge.
fn Model.step(self, edit progress: Progress, hours: F64) {
  var nodes = copy progress.nodes
  last = nodes.size - 1
  for iteration in 0..400 {  // A leaping water table needs an iteration for each node.
    parts = List.filled_by(nodes.size, i => @parts(i, nodes[i]))
    var error = 0.0, changes = List<F64>(), shares = List<F64>()
    for i, part in parts {
      from_above = if i == 0 { @weather.rain } else { parts[i - 1].down.value }
      from_below = if i == last { 0.0 } else { parts[i + 1].up.value }
      gain = (part.water.value - progress.water[i]) / hours
      lost = part.evaporation.value + part.uptake.value
      surplus = from_above - part.up.value + from_below - part.down.value - lost - gain
      error = max(error, surplus.abs())

      (pushed, returned) = if i == 0 {
        (0.0, 0.0)
      } else {
        (parts[i - 1].down.slope * changes[i - 1], parts[i - 1].down.slope * shares[i - 1])
      }

      pivot = part.stiffness(hours) * (1.0 + 1e-13) - returned
      changes.push((surplus + pushed) / pivot)
      shares.push(if i == last { 0.0 } else { parts[i + 1].up.slope / pivot })
    }

    // A slow loss could pass for no error at all, so every step moves at least once.
    if error < 1e-6 and iteration > 0 {
      progress.totals.infiltration += (@weather.rain - parts[0].up.value) * hours
      progress.totals.drainage += parts[last].down.value * hours
      progress.totals.evaporation += parts[0].evaporation.value * hours
      progress.totals.transpiration += parts.sum(part => part.uptake.value) * hours
      progress.water = parts.map(part => part.water.value)
      progress.nodes = nodes
      return
    }

    for i in reverse 0..=last {
      if i < last { changes[i] += shares[i] * changes[i + 1] }
      @move(i, edit nodes[i], changes[i] * parts[i].stiffness(hours), hours)
    }
  }

  expect hours > 1e-9
  for _ in 0..2 { @step(edit progress, hours / 2.0) }
}

// How finely to work: the shortest and longest gaps, in cm, and the steps from one snapshot to the
// next.
pub data Detail { narrowest: F64 = 0.002, widest: F64 = 0.1, steps: Int = 75 }

// Gaps are narrowest at a layer's edges.
fn lengths_in(thickness: F64, detail: Detail) -> List<F64> {
  var half = List<F64>(), total = 0.0
  while total < thickness / 2.0 {
    length = min(detail.narrowest + 0.15 * total, detail.widest)
    half.push(length)
    total += length
  }

  (half + half.reversed()).map(length => length * thickness / (2.0 * total))
}

// A stretch of steady weather. The losses' rates are potential ones.
pub data Spell { rain: F64, evaporation: F64 = 0.0, transpiration: F64 = 0.0, hours: F64 }

pub data Point { depth: F64, head: F64, content: F64 }

// `profiles` has the nodes of each layer, from its top edge to its bottom one.
pub data Snapshot { hours: F64, totals: Totals, profiles: List<List<Point>> }

fn Model.snapshot(self, progress: Progress, hours: F64) -> Snapshot {
  var profiles = List.filled(@curves.size, List<Point>()), depth = 0.0
  for index, gap in @gaps {
    contents = @curves[gap.layer].content
    edit profile = profiles[gap.layer]
    if profile.is_empty() { profile.push(progress.nodes[index].point(depth, contents)) }
    depth += gap.length
    profile.push(progress.nodes[index + 1].point(depth, contents))
  }

  Snapshot { hours, totals: progress.totals, profiles }
}

fn Node.point(self, depth: F64, contents: [F64]) -> Point {
  Point { depth, head: @head, content: @on(contents).value }
}

// Four snapshots of each spell, of which the last is at its end. Each layer starts at one head.
pub fn history_of(
  layers: [Layer],
  spells: [Spell],
  bottom: Bottom,
  detail: Detail = Detail {},
  cover: Cover = Cover {},
) -> List<Snapshot> {
  heads = heads_for(cover)
  var model = Model {
    heads,
    evaporating: heads.map(head => if head > cover.dry_head { 1.0 } else { 0.0 }),
    transpiring: heads.map(head => feddes_factor(cover.roots, head)),
    bottom,
  }

  var progress = Progress { nodes: [model.node_at(0.0)], water: [0.0], totals: Totals {} }
  var depth = 0.0
  for index, layer in layers {
    :head(head) = layer.initial else panic("the model needs a starting head")
    node = model.node_at(head)
    model.curves.push(curves_of(layer.soil, heads))
    for length in lengths_in(layer.thickness, detail) {
      half = node.on(model.curves[index].content).value * length / 2.0
      progress.nodes[model.gaps.size] = node
      progress.water[model.gaps.size] += half
      model.root_shares[model.gaps.size] += roots_in(cover.roots, depth, length / 2.0)
      progress.nodes.push(node)
      progress.water.push(half)
      model.root_shares.push(roots_in(cover.roots, depth + length / 2.0, length / 2.0))
      model.gaps.push(Gap { layer: index, length })
      depth += length
    }
  }

  var history = List<Snapshot>(), start = 0.0
  count = 4 * detail.steps
  for spell in spells {
    model.weather = spell

    // The steps start short, since the flows change fastest at first.
    unit = spell.hours / F64(count * count)
    for step in 1..=count {
      model.step(edit progress, unit * F64(2 * step - 1))
      if step % detail.steps == 0 {
        history.push(model.snapshot(progress, start + unit * F64(step * step)))
      }
    }

    start += spell.hours
  }

  history
}

// The totals after steady rain.
pub fn totals_of(layers: [Layer], rain: F64, bottom: Bottom, hours: F64) -> Totals {
  history_of(layers, [Spell { rain, hours }], bottom)[3].totals
}

test "the model gives the answers of another solver" {
  crusted = [
    Texture.silty_clay.layer(0.1, :head(-300.0)),
    Texture.sandy_loam.layer(20.0, :head(-300.0)),
  ]
  expect is_close(totals_of(crusted, 3.0, :free_drainage, 2.0).infiltration, 0.615, 0.005)

  dry = [Texture.clay_loam.layer(20.0, :head(-15000.0))]
  expect is_close(totals_of(dry, 0.0, :head(0.0), 1.0).drainage, -0.904, 0.005)
}

test "the model gives the losses of another solver, and those that are exact" {
  bare = history_of(
    [Texture.loam.layer(30.0, :head(-30.0))],
    [Spell { rain: 0.0, evaporation: 0.025, hours: 120.0 }],
    :free_drainage,
  )[3].totals
  expect is_close(bare.evaporation, 1.81, 0.005) and is_close(bare.drainage, 1.427, 0.005)

  wilted = history_of(
    [Texture.sandy_loam.layer(10.0, :head(-50.0))],
    [Spell { rain: 0.0, transpiration: 0.02, hours: 480.0 }],
    :no_flow,
    cover: Cover { roots: Roots { depth: 10.0, stress_heads: [0.0, -1.0, -500.0, -16000.0] } },
  )[3].totals
  expect is_close(wilted.transpiration, 1.0188, 0.001)
}
