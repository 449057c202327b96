import ./samples

fn reason_for(line: Str) -> Malformed? {
  if read_line(line) is :malformed(reason) { reason } else { none }
}

test "a line is read whatever its spacing, offset and comment" {
  :pick(pick) = read_line(" ALD\tHHZ  S 1970-01-01T01:00:02.25+01:00 0.125# emergent")
    else panic("that's a pick")

  expect pick.id == PickId { station: "ALD", channel: "HHZ", phase: :s }
  expect pick.time == Moment.from_ms(2250) and pick.weight == 0.125
}

expect read_line(each("", " \t", "# ALD HHZ P 2027-01-07T08:15:03Z 1")) == :blank

test "a malformed line says which column is wrong" {
  expect reason_for("ALD HHZ P 2027-01-07T08:15:03Z") == :columns
  expect reason_for("ALD HHZ P 2027-01-07T08:15:03Z 1 1") == :columns
  expect reason_for("ÅLD HHZ P 2027-01-07T08:15:03Z 1") == :code
  expect reason_for("ALD HÅZ P 2027-01-07T08:15:03Z 1") == :code
  expect reason_for("ALD HHZ Pn 2027-01-07T08:15:03Z 1") == :phase

  bad_time = each("08:15:03", "2027-02-30T08:15:03Z", "2027-01-07T08:15:03", "0000-01-01T00:00:00Z")
  expect reason_for("ALD HHZ P {bad_time} 1") == :time

  leap = each("2016-12-31T23:59:60Z", "2017-01-01T00:59:60.5+01:00")
  expect reason_for("ALD HHZ P {leap} 1") == :leap_second

  bad_weight = each("-0.1", "1.001", "0.0001", "nan", "heavy")
  expect reason_for("ALD HHZ P 2027-01-07T08:15:03Z {bad_weight}") == :weight
}

test "a depth is read whatever its spacing and comment" {
  expect read_line(each("depth 5", " depth\t5.00 ", "depth 5.000# as the rest of the swarm"))
    == :depth(5)
  expect read_line("depth -0.25") == :depth(-0.25)
}

test "a depth line needs one number, with at most two decimals" {
  rest = each("", "# 5", "five", "nan", "5,5", "5.001", "5km", "5 km", "5 6 7 8 9", "1e99")
  expect reason_for("depth {rest}") == :depth
}

test "five columns are a pick, and no other word begins a depth line" {
  expect read_line("depth HHZ P 2027-01-07T08:15:03Z 1") is :pick(_)
  expect reason_for("depth 5 as the rest") == :phase
  expect reason_for(each("Depth 5", "depth5", "depths 5", "5 depth")) == :columns
}

test "an event's file may have one depth, on any line" {
  line = "ALD HHZ P 2027-01-07T08:15:03Z 1\r\n"
  expect read_event(line).depth is none
  expect read_event(each("\u{feff}depth 5\r\n{line}", "{line}depth 5"))
    == Event { ..read_event(line), depth: 5 }
  expect read_event("depth 5\n{line}depth 5") fails BadEvent {
    line_number: 3,
    message: "the depth is given twice",
  }
}

test "an event's file is refused at its first bad line" {
  line = "ALD HHZ P 2027-01-07T08:15:03Z 1\r\n"
  expect read_event("\u{feff}{line}").picks.size == 1
  expect read_event("# event 7\n{line}oops") fails BadEvent { line_number: 3, .. }
  expect read_event("{line}{line}") fails BadEvent {
    line_number: 2,
    message: "ALD HHZ P is picked twice",
  }
}

// From the start of the year 1 to the end of 9999.
type Micros = Int where -62_135_596_800_000_000 <= it < 253_402_300_800_000_000

test "picks and a depth that are written read back the same" (
  drawn: List<(Phase, Micros, Weight)>,
  depth: HeldKm?,
) {
  var picks = List<Pick>()
  for index, (phase, micros, weight) in drawn {
    id = PickId { station: "NC.S{index}", channel: "HHZ", phase }
    arrival = Moment.checked_from_micros(micros) else panic("that's in range")
    picks.push(Pick { id, time: arrival, weight })
  }

  expect read_event(write(Event { picks, depth })) == Event { picks, depth }
}

// Two times could be put in the wrong order if either were read as another.
test "a time is read as the one that was typed, or not at all" {
  date = each("2016-12-31", "2015-06-30", "2024-02-29", "2027-02-29", "2027-04-31")
  typed = "{date}T{each("23:59", "23:60", "24:00", "08:15")}:{each(0..=61).zero_pad(2)}.250Z"
  if read_line("ALD HHZ P {typed} 1") is :pick(pick) { expect time.format(pick.time) == typed }
}

type Second = Int where 0 <= it <= 2

test "any order of the same picks sorts the same way, even if their times tie" (
  drawn: [(Second, Int); 12],
) {
  var tied = samples.event()
  for at, (second, _) in drawn { tied[at].time = samples.origin_time() + 1s * second }
  shuffled = List.filled_by(12, at => at).sorted_by(at => drawn[at].1).map(at => tied[at])
  expect in_time_order(shuffled) == in_time_order(tied)
}

test "picks at one time sort as their labels do" {
  codes: List<Code> = ["A", "A!", "AB", "B", "a"]
  tied = codes.reversed().flat_map(station => {
    codes.flat_map(channel => [Phase.s, :p].map(phase => samples.pick(station, channel, phase, 0)))
  })

  expect in_time_order(tied) == tied.sorted_by(pick => pick.id.label())
}
