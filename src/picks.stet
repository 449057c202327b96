// A pick or a held depth, and the line of text that stands for it in an event's file and in a
// sheet.
import time
import unicode

// A station's or a channel's code. It has to fit in one column of a sheet.
pub type Code = Text where is_code(it), "has to be ASCII, with no space or #"

// How much a pick counts in the fit. A pick of weight 0 gets a residual, but doesn't move the
// origin.
pub type Weight = Thousandths where 0 <= it <= 1

pub type Thousandths = Decimal(3)

// A depth that the analyst holds, in km below sea level.
pub type HeldKm = Decimal(2)

pub table Phase | letter: Str {
  p             | "P"
  s             | "S"
}

// What makes a pick the same pick after its time or its weight has been edited.
pub data PickId { station: Code, channel: Code, phase: Phase }

pub data Pick { id: PickId, time: Moment, weight: Weight }

// What an event's file or a sheet says. With no depth, the fit chooses one.
pub data Event { picks: List<Pick>, depth: HeldKm? = none }

pub table Malformed | message: Str {
  columns           | "expected a station, a channel, a phase, a time and a weight"
  code              | "a station's or a channel's code has to be ASCII"
  phase             | "the phase has to be P or S"
  time              | "the time has to look like 2027-01-07T08:15:03.250Z"
  leap_second       | "the time can't be in a leap second"
  weight            | "the weight has to be from 0 to 1, with at most three decimals"
  depth             | "the depth has to be a number of km from the model's top to 800, with at most two decimals"
}

pub type Line = blank | pick(Pick) | depth(HeldKm) | malformed(Malformed)

// Why an event's file can't be read.
pub data BadEvent { line_number: Int, message: Text }

fn is_code(text: Str) -> Bool {
  not text.is_empty() and text.bytes.all(byte => byte is '!'..='~' and byte != '#')
}

pub fn PickId.label(self) -> Text { "{@station} {@channel} {@phase.letter}" }

// The lines of an event's file or a sheet. Each ends with LF, CR LF or a CR alone.
pub fn split_lines(text: Str) -> List<Text> {
  claim every line in result { not line.has('\n') }

  with_line_feeds = text.replace("\r\n", "\n").replace("\r", "\n")
  with_line_feeds.trim_prefix("\u{feff}").lines().map(line => Text(line))
}

// Reads one line. A comment runs from # to the end of the line.
pub fn read_line(line: Str) -> Line {
  (content, _) = line.cut('#')
  if content.is_blank() { return :blank }

  // Five columns are a pick, even at a station called depth.
  words = content.words().list()
  if words.size != 5 and words is ["depth", ..] {
    [_, number] = words else return :malformed(:depth)
    return :depth(HeldKm.read(number) else return :malformed(:depth))
  }

  pick = read_pick(words) catch reason { return :malformed(reason) }
  :pick(pick)
}

fn read_pick(words: [Str]) -> Pick {
  [station, channel, letter, time_text, weight_text] = words else fail Malformed.columns

  id = PickId {
    station: Code.of(station) else fail Malformed.code,
    channel: Code.of(channel) else fail Malformed.code,
    phase: Phase.all.first_where(phase => phase.letter == letter) else fail Malformed.phase,
  }

  // An origin comes before its picks, and a time before the year 0 couldn't be printed.
  arrival = time.parse(time_text) else fail Malformed.time
  if time.date(arrival).year == 0 { fail Malformed.time }

  // A leap second is parsed as the second after it, which could put an S and its P out of order.
  if time_text.contains(":60") { fail Malformed.leap_second }

  weight = Thousandths.read(weight_text) else fail Malformed.weight
  Pick { id, time: arrival, weight: Weight.of(weight) else fail Malformed.weight }
}

pub spec fn has_distinct_ids(picks: [Pick]) -> Bool {
  every a in picks {
    every b in picks { a.id != b.id or a == b }
  }
}

// The same picks come out the same, whatever order they were in, since no two different ones tie.
pub fn in_time_order(picks: [Pick]) -> List<Pick> {
  picks.sorted_by(
    pick => (pick.time, pick.id.station[..], pick.id.channel[..], pick.id.phase.letter, pick.weight)
  )
}

// Whether the two have the same depth, and the same picks in any order.
pub fn Event.is_same_as(self, other: Event) -> Bool {
  claim result == (is_permutation(@picks, other.picks) and @depth == other.depth)

  @depth == other.depth and in_time_order(@picks) == in_time_order(other.picks)
}

// Reads an event's file, in which no two picks may have the same id. Only the model can tell
// whether its depth is in range.
pub fn read_event(text: Str) -> Event {
  claim if succeeds { has_distinct_ids(result.picks) }

  var picks = List<Pick>(), seen = Set<PickId>()
  var depth: HeldKm? = none
  for index, line in split_lines(text) {
    invariant has_distinct_ids(picks) and every pick in picks { seen.has(pick.id) }

    line_number = index + 1
    match read_line(line) {
      :blank => {}
      :malformed(reason) => fail BadEvent { line_number, message: reason.message }
      :depth(km) => {
        if depth is not none {
          fail BadEvent { line_number, message: "the depth is given twice" }
        }

        depth = km
      }
      :pick(pick) => {
        if seen.has(pick.id) {
          fail BadEvent { line_number, message: "{pick.id.label()} is picked twice" }
        }

        seen.add(pick.id)
        picks.push(pick)
      }
    }
  }

  Event { picks, depth }
}

pub fn Pick.cells(self) -> List<Text> {
  [@id.station, @id.channel, @id.phase.letter, time.format(@time), "{@weight}"]
}

// Writes any depth, a heading and then a line for each pick, which `read_event` reads back.
pub fn write(event: Event) -> Text {
  heading: List<Text> = ["# station", "channel", "phase", "time", "weight"]
  depth_line = if event.depth is some(km) { "depth {km}\n" } else { "" }
  depth_line + unicode.format_table([heading] + event.picks.map(pick => pick.cells()), [])
}
