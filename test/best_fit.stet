// Locates made-up events, and checks each origin against a slow search. It's a script because it
// needs optimized code. To try other events: stet run test/best_fit.stet -- FIRST COUNT
import cores
import ./made_up
import ./plain_search

// Half of the last digit that's printed.
const half_ms = 0.0005

// Events whose best fit is hard to find.
const hard_seeds = [1_005_305, 1_005_473]

fn fault_in(seed: Int) -> Text? {
  event = made_up.event(seed)
  origin = event.network.locate(event.picks)
  shown = plain_search.source_at(event, origin.place, origin.depth_km)
  if not event.network.model.top_km <= origin.depth_km <= 800.0 {
    return "the depth is out of range"
  }

  if not is_near(origin.rms_seconds, shown.rms, 1e-9) { return "the rms isn't the origin's" }
  if not is_near((origin.time - Moment.epoch()).float_seconds(), shown.seconds, 1e-6) {
    return "another origin time fits better"
  }

  for at, pick in event.picks {
    residual = F64(event.network.residual(origin, pick))
    if not is_near(residual, shown.delays[at] - shown.seconds, half_ms + 1e-6) {
      return "the residual of {pick.id.label()} is wrong"
    }
  }

  best = plain_search.best_source(event)
  if shown.rms <= best.rms + half_ms { return none }
  "the rms is {shown.rms}, but it's {best.rms} at {best.place} and {best.depth_km} km"
}

fn is_near(a: F64, b: F64, tolerance: F64) -> Bool { (a - b).abs() <= tolerance }

fn main() -> u8 {
  seeds = match Env.args().map(argument => argument.to_int()) {
    [] => hard_seeds.list() + List.filled_by(1000, index => index)
    [some(first), some(count)] => List.filled_by(count, index => first + index)
    else => panic("expected no arguments, or FIRST and COUNT")
  }

  faults = cores.map(seeds, seed => fault_in(seed))
  for at, fault in faults {
    if fault is some(message) { Console.print("event {seeds[at]}: {message}") }
  }

  if faults.all(fault => fault is none) { 0 } else { 1 }
}
