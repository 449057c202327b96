// Locates made-up events, and checks each origin against a slow search. It's a script because it
// needs optimized code. To try other events: stet run test/best_fit.stet -- KIND FIRST COUNT [held]
import cores
import /src/earth { Place }
import /src/report
import ./made_up { Kind }
import ./plain_search

// Half of the last digit that's printed.
const half_ms = 0.0005

data Case { kind: Kind, seed: Int, is_held: Bool = false }

// Events whose best fit is hard to find.
const hard_events: List<Case> = [
  Case { kind: :sparse, seed: 1_005_305 },
  Case { kind: :sparse, seed: 1_005_473 },
  Case { kind: :row, seed: 350 },
  Case { kind: :blunder, seed: 1210 },
  Case { kind: :blunder, seed: 2642 },
  Case { kind: :blunder, seed: 2915 },
  Case { kind: :blunder, seed: 2948 },
  Case { kind: :blunder, seed: 3473 },
  Case { kind: :sparse, seed: 3_007_548, is_held: true },
  Case { kind: :row, seed: 2_001_280, is_held: true },
  Case { kind: :blunder, seed: 2_001_280, is_held: true },
  Case { kind: :blunder, seed: 2_002_702, is_held: true },
  Case { kind: :outside, seed: 2_001_280, is_held: true },
]

fn events(kind: Kind, first: Int, count: Int, is_held: Bool) -> List<Case> {
  List.filled_by(count, index => Case { kind, seed: first + index, is_held })
}

fn fault_in(case: Case) -> Text? {
  Case { kind, seed, is_held } = case
  event = if is_held { made_up.held_event(kind, seed) } else { made_up.event(kind, seed) }
  origin = event.network.locate(event.picks, event.held)
  shown = plain_search.source_at(event, origin.place, origin.depth_km)
  if not event.network.model.top_km <= origin.depth_km <= 800.0 {
    return "the depth is out of range"
  }

  if event.held is some(held) and origin.depth_km != F64(held) { return "the depth wasn't held" }
  if not is_near(origin.rms_seconds, shown.rms, 1e-9) { return "the rms isn't the origin's" }
  if not is_near((origin.time - Moment.epoch()).float_seconds(), shown.seconds, 1e-6) {
    return "another origin time fits better"
  }

  for at, pick in event.picks {
    residual = F64(event.network.residual(origin, pick))
    if not is_near(residual, shown.delays[at] - shown.seconds, half_ms + 1e-6) {
      return "the residual of {pick.id.label()} is wrong"
    }
  }

  best = plain_search.best_source(event)
  if shown.rms > best.rms + half_ms {
    return "the rms is {shown.rms}, but it's {best.rms} at {best.place} and {best.depth_km} km"
  }

  is_marked = report.marks(origin, event.network.model).last() == "bearing unknown"
  if is_marked != (kind == :borehole) { return "the bearing's mark is wrong" }
  if kind == :borehole
      and not is_due_north(origin.place, event.network.stations.sensor(event.picks[0].id).place) {
    return "the origin isn't due north of the well"
  }

  none
}

// North leads over the pole, and down the meridian on the far side.
fn is_due_north(place: Place, well: Place) -> Bool {
  turn = (place.longitude - well.longitude).abs()
  is_near(turn, 180.0, 1e-6) or (is_near(turn, 0.0, 1e-6) and place.latitude > well.latitude - 1e-9)
}

fn is_near(a: F64, b: F64, tolerance: F64) -> Bool { (a - b).abs() <= tolerance }

// The hard events, and `count` of each kind, but ten times as many sparse ones. Half of
// those are tried again with the depth held.
fn usual_events(count: Int) -> List<Case> {
  drawn = Kind.all.flat_map(kind => {
    total = if kind == :sparse { 10 * count } else { count }
    events(kind, 0, total, false) + events(kind, 0, total / 2, true)
  })

  hard_events + drawn
}

fn main() -> u8 {
  chosen = match Env.args() {
    [] => usual_events(30)
    ["all"] => usual_events(100)
    [kind, first, count] | [kind, first, count, "held"] => events(
      Kind.from_name(kind) else panic("KIND is one of made_up.Kind"),
      first.to_int() else panic("FIRST is a number"),
      count.to_int() else panic("COUNT is a number"),
      Env.args().size == 4,
    )
    else => panic("expected no arguments, all, or KIND FIRST COUNT [held]")
  }

  faults = cores.map(chosen, case => fault_in(case))
  for at, case in chosen {
    label = "{case.kind.name} event {case.seed}{if case.is_held { ", held" } else { "" }}"
    if faults[at] is some(message) { Console.print("{label}: {message}") }
  }

  if faults.all(fault => fault is none) { 0 } else { 1 }
}
