// Locates made-up events, and checks each origin against a slow search. It's a script because it
// needs optimized code. To try other events: stet run test/best_fit.stet -- KIND FIRST COUNT
import cores
import ./made_up { Kind }
import ./plain_search

// Half of the last digit that's printed.
const half_ms = 0.0005

// Events whose best fit is hard to find.
const hard_events: List<(Kind, Int)> = [
  (:sparse, 1_005_305),
  (:sparse, 1_005_473),
  (:row, 350),
  (:blunder, 1210),
  (:blunder, 2642),
  (:blunder, 2915),
  (:blunder, 2948),
  (:blunder, 3473),
]

fn events(kind: Kind, first: Int, count: Int) -> List<(Kind, Int)> {
  List.filled_by(count, index => (kind, first + index))
}

fn fault_in(kind: Kind, seed: Int) -> Text? {
  event = made_up.event(kind, seed)
  origin = event.network.locate(event.picks)
  shown = plain_search.source_at(event, origin.place, origin.depth_km)
  if not event.network.model.top_km <= origin.depth_km <= 800.0 {
    return "the depth is out of range"
  }

  if not is_near(origin.rms_seconds, shown.rms, 1e-9) { return "the rms isn't the origin's" }
  if not is_near((origin.time - Moment.epoch()).float_seconds(), shown.seconds, 1e-6) {
    return "another origin time fits better"
  }

  for at, pick in event.picks {
    residual = F64(event.network.residual(origin, pick))
    if not is_near(residual, shown.delays[at] - shown.seconds, half_ms + 1e-6) {
      return "the residual of {pick.id.label()} is wrong"
    }
  }

  best = plain_search.best_source(event)
  if shown.rms <= best.rms + half_ms { return none }
  "the rms is {shown.rms}, but it's {best.rms} at {best.place} and {best.depth_km} km"
}

fn is_near(a: F64, b: F64, tolerance: F64) -> Bool { (a - b).abs() <= tolerance }

// The hard events, and `count` of each kind, but ten times as many sparse ones.
fn usual_events(count: Int) -> List<(Kind, Int)> {
  hard_events
    + Kind.all.flat_map(kind => events(kind, 0, if kind == :sparse { 10 * count } else { count }))
}

fn main() -> u8 {
  chosen = match Env.args() {
    [] => usual_events(30)
    ["all"] => usual_events(100)
    [kind, first, count] => events(
      Kind.from_name(kind) else panic("KIND is one of made_up.Kind"),
      first.to_int() else panic("FIRST is a number"),
      count.to_int() else panic("COUNT is a number"),
    )
    else => panic("expected no arguments, all, or KIND, FIRST and COUNT")
  }

  faults = cores.map(chosen, ((kind, seed)) => fault_in(kind, seed))
  for at, (kind, seed) in chosen {
    if faults[at] is some(message) { Console.print("{kind.name} event {seed}: {message}") }
  }

  if faults.all(fault => fault is none) { 0 } else { 1 }
}
