// Goes downhill from one start, by Geiger's method with Levenberg-Marquardt damping.
part of locator

// Which way a step may go. A sideways one moves only the epicenter.
type Direction = sideways | any_way

// Solves the damped normal equations by Cramer's rule. The step isn't finite if they're singular.
fn Trial.step(self, damping: F64, direction: Direction) -> Vec3<F64> {
  north = @normal[0] + vec3(damping, 0.0, 0.0)
  east = @normal[1] + vec3(0.0, damping, 0.0)
  (down, pull) = match direction {
    :any_way => (@normal[2] + vec3(0.0, 0.0, damping), @downhill.z)
    :sideways => (vec3(0.0, 0.0, 1.0), 0.0)
  }

  scaled = east.cross(down).scale(@downhill.x)
    + down.cross(north).scale(@downhill.y)
    + north.cross(east).scale(pull)
  scaled.scale(1.0 / north.dot(east.cross(down)))
}

const max_steps = 200
const settled_km = 1e-6
const first_damping = 1e-4

// Goes downhill until the steps are too short to matter, or one takes less than the share
// `min_gain` off the misfit. It never takes one that fits worse.
fn Fit.descend(self, start: Trial, direction: Direction, min_gain: F64 = 0.0) -> Trial {
  claim if @holds(start) { @holds(result) }

  var best = start, damping = first_damping
  for _ in 0..max_steps {
    step = @allowed_step(best, damping, direction)
    if step.length() < settled_km { break }

    if step.is_finite() {
      next = @stepped(best, step)
      if next.misfit < best.misfit {
        if next.misfit > best.misfit * (1.0 - min_gain) { return next }

        best = next
        damping /= 3.0
        continue
      }
    }

    damping *= 8.0
  }

  best
}

// A step that's cut off at the top or the bottom would be the wrong one for the epicenter, so it
// goes sideways there.
fn Fit.allowed_step(self, from: Trial, damping: F64, direction: Direction) -> Vec3<F64> {
  step = from.step(damping, direction)
  limit_km = if step.z < 0.0 { @model.top_km } else { max_depth_km }
  if from.depth_km == limit_km { from.step(damping, :sideways) } else { step }
}

fn Fit.stepped(self, from: Trial, step: Vec3<F64>) -> Trial {
  @trial(from.place.moved(step.x, step.y), from.depth_km + step.z)
}

// Depth is the least certain unknown, so it only moves once the epicenter is close. That descent
// can then stall against an interface or the surface, so the epicenter gets a last turn.
fn Fit.settle(self, place: Place, depth_km: F64) -> Trial {
  near = @descend(@trial(place, depth_km), :sideways)
  @descend(@descend(near, :any_way), :sideways)
}

const max_slides = 30
const slide_dampings = [1e-8, 1e-6, 1e-4, 1e-2]
const slide_gain_seconds = 1e-6

// Where one ray overtakes another, the misfit has a crease. A descent stalls in it, since each step
// climbs the far side. So this moves along the crease for as long as that helps.
fn Fit.slide(self, start: Trial) -> Trial {
  claim if @holds(start) { @holds(result) }

  var best = start
  for _ in 0..max_slides {
    along = @along_crease(best) else break
    for damping in slide_dampings {
      step = @allowed_step(along, damping, :any_way)
      if step.is_finite() {
        best = @better(best, @descend(@stepped(along, step), :any_way))
      }
    }

    if @score(along) - @score(best) < slide_gain_seconds { break }
  }

  best
}

const across_km = 1e-3

// In s²/km², and far above what the picks add to the normal equations.
const crease_stiffness = 100.0

// Returns the trial with normal equations that resist a step across its crease. That's the
// direction in which the slope jumps between the two sides. It's none if there's no slope.
fn Fit.along_crease(self, trial: Trial) -> Trial? {
  nudge = trial.downhill.scale(across_km / trial.downhill.length())
  if not nudge.is_finite() { return none }

  jump = @stepped(trial, nudge).downhill - trial.downhill
  across = jump.scale(1.0 / jump.length())
  var along = trial
  for row, share in [across.x, across.y, across.z] {
    along.normal[row] += across.scale(share * crease_stiffness)
  }

  along
}
