// The sheet that the analyst edits: what makes it acceptable, and the reasons to give if it isn't.
import time
import ./comments { Mode, refusal, refusal_marker }
import ./locator { Network, min_arrivals, min_stations }
import ./picks { Event, HeldKm, Malformed, Pick, PickId }
import ./sheet_lines { SheetLine, event_in, picks_in }
import ./stations { Stations }
import ./velocity

const instructions = """
  # Edit a pick, delete its line to drop it, or add a line. Then save and close.
  # A weight is from 0 (not used) to 1 (full). To cancel, delete every pick.
  #

  """

pub type Verdict =
  | accepted(Event)
  | refused(Text)  // the sheet to reopen
  | emptied

// What's wrong with one line.
type Problem =
  | malformed(Malformed)
  | unknown_channel(PickId)
  | before_p(Pick)
  | repeated
  | second_depth

pub fn write(event: Event) -> Text { instructions + picks.write(event) }

// No station's S comes before its P, and every channel is in the station list.
pub spec fn is_sound(picks: [Pick], stations: Stations) -> Bool {
  every pick in picks { is_listed(pick, stations) } and every s in picks {
    every p in picks { not is_s_before_p(s, p) }
  }
}

pub spec fn is_listed(pick: Pick, stations: Stations) -> Bool {
  stations.sensors.has((pick.id.station, pick.id.channel))
}

spec fn is_s_before_p(s: Pick, p: Pick) -> Bool {
  s.id.station == p.id.station and s.id.phase == :s and p.id.phase == :p and s.time < p.time
}

spec fn offends(lines: [SheetLine], at: Int, network: Network) -> Bool {
  require 0 <= at < lines.size

  match lines[at].content {
    :blank => false
    :malformed(_) => true
    :depth(km) => not network.model.top_km <= F64(km) <= 800.0
      or any line in lines[..at] { line.content is :depth(_) | :malformed(:depth) }
    :pick(pick) => not is_listed(pick, network.stations)
      or any line in lines { line.content is :pick(p) and is_s_before_p(pick, p) }
      or any line in lines[..at] { line.content is :pick(earlier) and earlier.id == pick.id }
  }
}

// Whether `reopened` has just these lines, in order and each with a line ending, and our comment
// after each one that offends and no other.
spec fn is_marked(reopened: [u8], lines: [SheetLine], network: Network) -> Bool {
  parts = reopened.parts('\n')
  parts.size == lines.size + 1 and parts[lines.size].size == 0 and every at, line in lines {
    if offends(lines, at, network) {
      parts[at].starts_with(line.text.bytes + "  " + refusal_marker)
    } else {
      parts[at] == line.text.bytes
    }
  }
}

pub fn judge(text: Str, network: Network, mode: Mode) -> Verdict {
  claim if result is :accepted(accepted) { is_sound(accepted.picks, network.stations) }

  // It's refused if a line offends, and otherwise only for having too few picks.
  spec read = sheet_lines.read(text, mode)
  spec is_faulty = any at in 0..read.size { offends(read, at, network) }
  claim if is_faulty {
    result is :refused(reopened) and is_marked(reopened, read, network)
  }

  claim if not is_faulty and locator.is_locatable(picks_in(read)) {
    result == :accepted(event_in(read))
  }

  // An accepted sheet's depth is in range, and is that of each depth line that it has, if any.
  claim if result is :accepted(accepted) {
    match accepted.depth {
      some(km) => network.model.top_km <= F64(km) <= 800.0
        and any line in read { line.content == :depth(km) }
        and every line in read {
          if line.content is :depth(typed_km) { typed_km == km }
        }
      none => every line in read { line.content is :blank | :pick(_) }
    }
  }

  claim (result == :emptied)
    == (not is_faulty and every line in read { line.content is :blank | :depth(_) })

  // With too few picks, every line comes back as it was, below one line of ours.
  claim if not is_faulty and not locator.is_locatable(picks_in(read)) and result != :emptied {
    result is :refused(reopened) and {
      parts = reopened.bytes.parts('\n')
      parts[0].starts_with(refusal_marker)
        and parts[1..] == read.map(line => line.text.bytes) + [""]
    }
  }

  lines = sheet_lines.read(text, mode)
  problems = List.filled_by(lines.size, at => problem_at(lines, at, network))
  if problems.any(problem => problem is not none) {
    return :refused(sheet_lines.join(with_refusals(lines, problems, network.stations)))
  }

  edited = event_in(lines)
  if edited.picks.is_empty() { return :emptied }
  if not locator.is_locatable(edited.picks) {
    reason =
      "an origin needs {min_arrivals} arrivals with a weight above 0, at {min_stations} stations"
    return :refused("{refusal(reason)}\n{sheet_lines.join(lines.map(line => line.text))}")
  }

  :accepted(edited)
}

fn problem_at(lines: [SheetLine], at: Size, network: Network) -> Problem? {
  require at < lines.size
  claim (result is not none) == offends(lines, at, network)

  pick = match lines[at].content {
    :blank => return none
    :malformed(reason) => return :malformed(reason)
    :depth(km) => return depth_problem(km, lines[..at], network.model)
    :pick(found) => found
  }

  if not network.stations.lists(pick.id) { return :unknown_channel(pick.id) }
  if pick.id.phase == :s and later_p(lines, pick) is some(p) { return :before_p(p) }
  if lines[..at].any(line => line.content is :pick(earlier) and earlier.id == pick.id) {
    return :repeated
  }

  none
}

fn depth_problem(km: HeldKm, earlier: [SheetLine], model: velocity.Model) -> Problem? {
  if earlier.any(line => line.content is :depth(_) | :malformed(:depth)) { return :second_depth }
  if model.can_hold(km) { none } else { :malformed(:depth) }
}

// Finds a P that comes after this pick at its station, on any channel and with any weight.
fn later_p(lines: [SheetLine], pick: Pick) -> Pick? {
  for line in lines {
    :pick(other) = line.content else continue
    if other.id.phase == :p and other.time > pick.time and other.id.station == pick.id.station {
      return other
    }
  }

  none
}

fn Problem.message(self, stations: Stations) -> Text {
  claim not result.has('\n')

  match self {
    :malformed(reason) => reason.message
    :unknown_channel(id) => {
      known = stations.channels_at(id.station).join(", ")
      hint = if known.is_empty() { "no station {id.station}" } else { "{known} at {id.station}" }
      "channel {id.channel} isn't in the station list, which has {hint}"
    }
    :before_p(p) => "this S comes before the P on {p.id.channel} at {time.format(p.time)}"
    :repeated => "an earlier line has this station, channel and phase"
    :second_depth => "an earlier line gives the depth"
  }
}

fn with_refusals(lines: [SheetLine], problems: [Problem?], stations: Stations) -> List<Text> {
  require lines.size == problems.size
  claim result.size == lines.size
  claim every at, line in lines {
    if not line.text.has('\n') { not result[at].has('\n') }
  }

  claim every at, line in lines {
    if problems[at] is none {
      result[at] == line.text
    } else {
      result[at].starts_with("{line.text}  {refusal_marker}")
    }
  }

  sheet_lines.annotated(
    lines,
    at => problems[at].map(problem => refusal(problem.message(stations))),
  )
}
