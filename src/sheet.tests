import ./comments { note_marker }
import ./picks { Phase }
import ./samples { event, network }

// Enough picks to locate, at stations that the tests below leave alone.
const base = """
  COL HHZ P 2027-01-07T08:15:03Z 1
  COL HHN S 2027-01-07T08:15:05Z 1
  DRU HHZ P 2027-01-07T08:15:04Z 1
  EGG HHZ P 2027-01-07T08:15:08Z 1

  """

fn verdict(text: Str, mode: Mode = :single) -> Verdict { judge(text, network(), mode) }

test "a sheet that isn't edited gives back the event's picks" {
  sample = Event { picks: event(), depth: each(none, some(0), some(4.3), some(800)) }
  expect verdict(each("", "\u{feff}") + write(sample)) == :accepted(sample)
}

// Up to a second after each of the sample's picks, so that no S comes before its P.
type LateMicros = Int where 0 <= it <= 1_000_000

test "nor does a sheet change any time or weight, to the last digit" (
  drawn: [(LateMicros, picks.Weight); 12],
) {
  var noisy = Event { picks: event() }
  for at, (micros, weight) in drawn {
    noisy.picks[at].time += 1us * micros

    // The first three stations keep enough weight to locate.
    if at >= 6 { noisy.picks[at].weight = weight }
  }

  expect verdict(write(noisy).replace("\n", each("\n", "\r\n"))) == :accepted(noisy)
}

test "an S before its station's P gets a comment, across channels and at weight 0" {
  s = "ALD HHN S 2027-01-07T08:15:01.999999Z 0  # emergent"
  p = "ALD HHZ P 2027-01-07T08:15:02Z 1"
  comment = "# REFUSED: this S comes before the P on HHZ at 2027-01-07T08:15:02.000Z #"
  expect verdict("{s}\n{base}{p}") == :refused("{s}  {comment}\n{base}{p}\n")
}

test "an S may tie with its P, come before another station's, or have no P" {
  expect verdict("{base}ALD HHN S 2027-01-07T08:15:01Z 1") is :accepted(_)
  expect verdict("{base}DRU HHN S 2027-01-07T08:15:04Z 1") is :accepted(_)
}

table Mistake | line: Str                          | comment: Str {
  channel     | "ALD BHZ P 2027-01-07T08:15:02Z 1" | "channel BHZ isn't in the station list, which has HHZ, HHN at ALD"
  station     | "XYZ HHZ P 2027-01-07T08:15:02Z 0" | "channel HHZ isn't in the station list, which has no station XYZ"
  repeated    | "COL HHZ P 2027-01-07T08:15:02Z 1" | "an earlier line has this station, channel and phase"
  weight      | "ALD HHZ P 2027-01-07T08:15:02Z 4" | "the weight has to be from 0 to 1, with at most three decimals"
}

test "each other mistake gets its comment, and only once" {
  mistake = each(Mistake.all)
  reopened = "{base}{mistake.line}  # REFUSED: {mistake.comment} #\n"
  expect verdict(base + mistake.line) == :refused(reopened)
  expect verdict(reopened) == :refused(reopened)
}

test "a comment goes away once its line is mended" {
  :refused(first) = verdict("{base}ALD BHZ P 2027-01-07T08:15:02Z 1\noops") else panic("refused")
  :refused(second) = verdict(first.replace("ALD BHZ", "ALD HHZ")) else panic("still refused")
  expect second.count(refusal_marker) == 1
    and second.contains("08:15:02Z 1\noops  {refusal_marker}")
  expect verdict(second.replace("oops", "")) is :accepted(_)
}

test "too few picks get a comment at the top, and none at all cancel" {
  few = base.replace("EGG", "# EGG")
  reopened = "# REFUSED: an origin needs 4 arrivals with a weight above 0, at 3 stations #\n{few}"
  expect verdict(few) == :refused(reopened)
  expect verdict(reopened) == :refused(reopened)
  expect verdict(each("", "\n# nothing\n")) == :emptied
}

const bad_depth = "# REFUSED: the depth has to be a number of km from the model's top to 800, with at most two decimals #"

test "a depth that can't be read or is out of range gets a comment" {
  line = "depth {each("-0.01", "800.01", "5.001", "5 km", "")}"
  reopened = "{line}  {bad_depth}\n{base}"
  expect verdict(each("{line}\n{base}", reopened)) == :refused(reopened)
}

test "so does each depth line after the first, even if the first is refused" {
  (first, comment) =
    each(("depth 5", ""), ("depth 900", "  {bad_depth}"), ("depth", "  {bad_depth}"))
  later = "depth 5  # REFUSED: an earlier line gives the depth #\n"
  expect verdict("{first}\n{base}depth 5\ndepth 5")
    == :refused("{first}{comment}\n{base}{later}{later}")
}

test "a depth doesn't count as a pick" {
  expect verdict("depth 5\n{base.replace("EGG", "# EGG")}") is :refused(reopened)
    and reopened.starts_with("# REFUSED: an origin needs 4 arrivals")
  expect verdict("depth 5\n# nothing\n") == :emptied
}

// Few values, so that lines often share a station or a time. XYZ and BHZ aren't listed.
table Station | code: Str {
  ald         | "ALD"
  brk         | "BRK"
  xyz         | "XYZ"
}

table Channel | code: Str {
  hhz         | "HHZ"
  hhn         | "HHN"
  bhz         | "BHZ"
}

type Second = Int where 0 <= it <= 3
data Entry { station: Station, channel: Channel, phase: Phase, second: Second }

fn Entry.line(self) -> Text {
  "{@station.code} {@channel.code} {@phase.letter} 2027-01-07T08:15:0{@second}Z 1"
}

test "just the offending lines get comments, and every line is kept" (entries: List<Entry>) {
  offends = List.filled_by(entries.size, at => {
    entry = entries[at]
    is_early = entry.phase == :s
      and entries.any(p => p.station == entry.station and p.phase == :p and p.second > entry.second)
    is_repeat = entries[..at].any(other => Entry { ..other, second: entry.second } == entry)
    entry.station == :xyz or entry.channel == :bhz or is_early or is_repeat
  })

  match verdict(base + entries.map(entry => entry.line()).join("\n")) {
    :accepted(edited) => expect not offends.has(true) and edited.picks.size == 4 + entries.size
    :refused(reopened) => {
      expect offends.has(true) and reopened.starts_with(base)
      lines = reopened.trim_prefix(base).lines()
      expect lines.map(line => line.contains(refusal_marker)) == offends
      expect lines.map(line => Text(line.cut_text("  #").0)) == entries.map(entry => entry.line())
    }
    :emptied => panic("the base has picks")
  }
}

test "any text that's refused comes back with a comment, and is refused again" (text: Text) {
  if verdict(text) is :refused(reopened) {
    expect reopened.contains(refusal_marker) and verdict(reopened) is :refused(_)
  }
}

// What lines are made of, including parts of our own comment.
table Piece | text: Str {
  pick      | "ALD HHZ P 2027-01-07T08:15:02Z 1"
  depth     | "depth 5"
  word      | "oops"
  space     | " "
  tab       | "\t"
  hash      | "#"
  refused   | "# REFUSED:"
  note      | "# FIT:"
  line_end  | "\n"
}

fn sheet_of(pieces: [Piece]) -> Text { pieces.map(piece => piece.text).join("") }

test "a refused sheet that's left alone comes back the same" (pieces: List<Piece>) {
  mode = each(Mode.all)
  if verdict(sheet_of(pieces), mode) is :refused(reopened) {
    expect verdict(reopened, mode) == :refused(reopened)
  }
}

test "a word that's typed at the end of any line comes back on it" (pieces: List<Piece>) {
  :refused(reopened) = verdict("oops\n{sheet_of(pieces)}") else panic("the first line offends")
  lead = each("", " ", "  # ")
  :refused(again) = verdict(reopened.replace("\n", "{lead}mine\n")) else panic("it still does")
  expect again.lines().size == reopened.lines().size
  expect again.lines().all(line => line.count("mine") == 1)
}

test "so does one after the comment about too few picks" {
  :refused(reopened) = verdict(base.replace("EGG", "# EGG")) else panic("they're too few")
  :refused(again) = verdict(reopened.replace("\nCOL HHZ", " mine\nCOL HHZ")) else panic("still")
  expect again.count("mine") == 1 and again.count(refusal_marker) == 1
}

test "a review clears a note just as it does a refusal" (pieces: List<Piece>) {
  text = "oops\n{sheet_of(pieces)}"
  expect verdict(text, :review) == verdict(text.replace(note_marker, refusal_marker))
}

test "outside a review, what looks like a note is the analyst's, and stays" {
  :refused(reopened) = verdict("# FIT: mine #\noops  # FIT: good") else panic("it offends")
  expect reopened.starts_with("# FIT: mine #\noops  # FIT: good  {refusal_marker}")
}

test "an S in a leap second isn't accepted before the next day's P" {
  leap = "ALD HHN S 2016-12-31T23:59:60.9Z 1\nALD HHZ P 2017-01-01T00:00:00.1Z 1"
  expect verdict(base + leap) is :refused(_)
}

table Ending | text: Str {
  lf         | "\n"
  cr_lf      | "\r\n"
  cr         | "\r"
}

fn event_or_fault(text: Str) -> Text {
  picks.write(picks.read_event(text)) catch e { "line {e.line_number}: {e.message}" }
}

test "a sheet or an event reads the same, whichever ending each line has" (
  lines: List<(List<Piece>, Ending)>,
) {
  var plain = Text(base), mixed = base.replace("\n", each(Ending.all).text)
  for (pieces, ending) in lines {
    line = sheet_of(pieces.filter(piece => piece != :line_end))

    // A CR and then an LF are one ending, and not an empty line.
    if mixed.ends_with("\r") and line == "" and ending == :lf { continue }

    plain += "{line}\n"
    mixed += "{line}{ending.text}"
  }

  mode = each(Mode.all)
  expect verdict(mixed, mode) == verdict(plain, mode)
  expect event_or_fault(mixed) == event_or_fault(plain)
}
