// Reads a scenario file, and refuses one that makes no physical sense.
import json { Json }
import math
import ./column { Column, Layers, NonNegative }
import ./flow { Bottom, DryHead }
import ./grid
import ./pace
import ./picard { Convergence }
import ./roots { Roots }
import ./schedule { Period, Rate, Schedule }
import ./sensors { Sensor }
import ./simulation { Setup }
import ./soil { Positive }
import ./ticks { Span, Time }

// The sensors are kept out of the setup, so that they can't affect the run.
pub data Scenario { setup: Setup, flows_every: Span, profiles_every: Span, sensors: List<Sensor> }

// `message` starts with the place in the file.
pub data Invalid { message: Text }

// The file's own layout.
data Document {
  layers: Layers,
  rain: List<Entry>,
  evaporation: List<Entry> = [],
  dry_surface_head_cm: DryHead = flow.default_dry_head,
  transpiration: List<Entry> = [],
  roots: Roots? = none,
  bottom: Bottom,
  duration_h: Positive,
  balance_tolerance_cm: Positive,
  flows_every_h: Positive,
  profiles_every_h: Positive,
  sensors_cm: List<NonNegative> = [],
  cell_cm: Positive = 0.5,
  timestep: Timestep = Timestep {},
  picard: Convergence = Convergence {},
}

data Entry { from_h: NonNegative, to_h: Positive, cm_per_h: Rate }
data Timestep { min_s: Positive = 1e-4, first_s: Positive? = none, max_s: Positive = 60.0 }

Document is Json

pub fn parse(source: [u8]) -> Scenario {
  document = json.decode_strict<Document>(source, accepts_non_finite: false) catch e {
    fail Invalid { message: if e.path.is_empty() { "{e.reason}" } else { "{e.path}: {e.reason}" } }
  }

  scenario_of(document)
}

// A period is its entry in the file, with the times rounded to a microsecond.
spec fn is_period_of(entry: Entry, period: Period) -> Bool {
  ticks.from_hours(entry.from_h) == period.from
    and ticks.from_hours(entry.to_h) == period.to
    and entry.cm_per_h == period.rate
}

spec fn is_schedule_of(entries: [Entry], rates: Schedule) -> Bool {
  rates.periods.size == entries.size
    and every index, entry in entries { is_period_of(entry, rates.periods[index]) }
}

fn scenario_of(document: Document) -> Scenario {
  claim if succeeds {
    identical(result.setup.bottom, document.bottom)
      and identical(result.setup.convergence, document.picard)
      and result.setup.balance_tolerance == document.balance_tolerance_cm
      and result.setup.duration == ticks.from_hours(document.duration_h)
      and result.setup.steps.min == ticks.from_seconds(document.timestep.min_s)
      and result.setup.steps.max == ticks.from_seconds(document.timestep.max_s)
  }

  claim if succeeds {
    every cell in result.setup.column.cells {
      column.has_its_layers_soil(cell, document.layers)
        and grid.is_thin_enough(cell.thickness, document.cell_cm)
    }
  }

  claim if succeeds {
    is_schedule_of(document.rain, result.setup.rainfall)
      and is_schedule_of(document.evaporation, result.setup.evaporation)
      and result.setup.dry_head == document.dry_surface_head_cm
      and is_schedule_of(document.transpiration, result.setup.transpiration)
      and identical(result.setup.roots, document.roots)
  }

  claim if succeeds {
    result.sensors.size == document.sensors_cm.size and every index, sensor in result.sensors {
      sensor.depth == document.sensors_cm[index] and sensor.is_in(result.setup.column)
    }
  }

  claim if any i in 1..document.sensors_cm.size {
    document.sensors_cm[i] <= document.sensors_cm[i - 1]
  } {
    fails
  }

  claim if document.transpiration.size > 0 and document.roots is none { fails }

  setup = Setup {
    column: column_of(document),
    rainfall: schedule_of("rain", document.rain),
    evaporation: schedule_of("evaporation", document.evaporation),
    dry_head: document.dry_surface_head_cm,
    transpiration: schedule_of("transpiration", document.transpiration),
    roots: roots_of(document),
    bottom: bottom_of(document),
    duration: span_of("duration_h", ticks.from_hours(document.duration_h)),
    steps: limits_of(document.timestep),
    convergence: document.picard,
    balance_tolerance: document.balance_tolerance_cm,
  }

  Scenario {
    setup,
    flows_every: span_of("flows_every_h", ticks.from_hours(document.flows_every_h)),
    profiles_every: span_of("profiles_every_h", ticks.from_hours(document.profiles_every_h)),
    sensors: sensors_of(document),
  }
}

fn invalid(field: Str, reason: Str) -> Invalid { Invalid { message: "{field}: {reason}" } }

fn span_of(field: Str, time: Time?) -> Span {
  if time is some(length) and length > 0 { return length }
  fail invalid(field, "must be from a microsecond to a billion hours")
}

fn column_of(document: Document) -> Column {
  is_transpiring = document.transpiration.any(entry => entry.cm_per_h > 0.0)
  root_depth = if is_transpiring { document.roots?.depth } else { none }
  Column(document.layers, document.cell_cm, root_depth) catch e {
    fail match e {
      :too_many_cells => invalid("cell_cm", "would make more than a million cells")
      :water_content_out_of_range(layer) => invalid(
        "layers[{layer - 1}].initial.water_content",
        "must be above theta_r by enough to have a finite suction, and at most theta_s",
      )
    }
  }
}

fn schedule_of(field: Str, entries: [Entry]) -> Schedule {
  claim if succeeds { is_schedule_of(entries, result) }

  var rates = Schedule.empty()
  for index, entry in entries {
    to = span_of("{field}[{index}].to_h", ticks.from_hours(entry.to_h))
    from = ticks.from_hours(entry.from_h) else to
    if from >= to {
      fail invalid("{field}[{index}]", "must start before it ends")
    }

    if not rates.add(Period { from, to, rate: entry.cm_per_h }) {
      fail invalid("{field}[{index}]", "starts before the period above it ends")
    }
  }

  rates
}

// The layers' sum may be rounded down, so this allows a little more.
fn Document.is_shallower_than(self, length: F64) -> Bool {
  math.sum_of(@layers, layer => F64(layer.thickness)) * (1.0 + 1e-12) < length
}

fn roots_of(document: Document) -> Roots? {
  if document.roots is none and not document.transpiration.is_empty() {
    fail invalid("roots", "is needed, since transpiration has a period")
  }

  if document.roots is some(given) and document.is_shallower_than(given.depth) {
    fail invalid("roots.depth_cm", "can't be more than the column's depth")
  }

  document.roots
}

// A higher head would make a spring, and no water seeps out of the surface.
fn bottom_of(document: Document) -> Bottom {
  if document.bottom is :head(head) and document.is_shallower_than(head) {
    fail invalid("bottom.head_cm", "would put the water table above the surface")
  }

  document.bottom
}

fn sensors_of(document: Document) -> List<Sensor> {
  depths = document.sensors_cm
  for index in 1..depths.size {
    if depths[index] <= depths[index - 1] {
      fail invalid("sensors_cm[{index}]", "must be deeper than the one before it")
    }
  }

  if depths.last() is some(deepest) and document.is_shallower_than(deepest) {
    fail invalid("sensors_cm[{depths.size - 1}]", "can't be more than the column's depth")
  }

  sensors.place(depths, document.layers)
}

fn limits_of(timestep: Timestep) -> pace.Limits {
  shortest = span_of("timestep.min_s", ticks.from_seconds(timestep.min_s))
  longest = span_of("timestep.max_s", ticks.from_seconds(timestep.max_s))
  if shortest > longest { fail invalid("timestep", "min_s is above max_s") }

  first_s = timestep.first_s else min(max(1.0, timestep.min_s), timestep.max_s)
  first = span_of("timestep.first_s", ticks.from_seconds(first_s))
  if not (shortest <= first <= longest) {
    fail invalid("timestep.first_s", "must be from min_s to max_s")
  }

  pace.Limits { min: shortest, first, max: longest }
}
