import ./samples { event, network }
import ./sheet
import ./stations

// The first sheet of an event on the example's stations, and on any in `more_rows`.
fn first_sheet(event_text: Str, more_rows: Str = "") -> Text {
  listed = stations.read(samples.example_stations + more_rows)
  add(sheet.write(picks.read_event(event_text)), Network { ..network(), stations: listed }).text
}

expect first_sheet(samples.example_event) == samples.example_sheet

test "a pick on an unlisted channel has no note, and isn't missing" {
  picked = """
    ALD HHZ P 2027-01-07T08:15:02.575Z 1.000
    ALD HHN S 2027-01-07T08:15:04.434Z 0.500
    BRK HHZ P 2027-01-07T08:15:03.328Z 1.000
    COL HHZ P 2027-01-07T08:15:03.786Z 1.000
    COL HHN S 2027-01-07T08:15:06.557Z 0.500
    DRU HHZ P 2027-01-07T08:15:04.601Z 1.000
    DRU HHN S 2027-01-07T08:15:08.046Z 0.500
    EGG BHZ P 2027-01-07T08:15:08.303Z 1.000
    EGG HHN S 2027-01-07T08:15:14.493Z 0.250
    FEE HHZ P 2027-01-07T08:15:07.583Z 1.000
    FEE HHN S 2027-01-07T08:15:13.089Z 0.500

    """

  more_rows = "ZUG,HHZ,46.40,7.20,700\nGAP,HHZ,46.40,7.20,700\nFAR,HHZ,48.00,7.40,300\n"
  expect first_sheet(picked, more_rows) == """
    # FIT: origin 2027-01-07T08:15:00.002Z 46.2045 7.4139, depth 7.51 km, rms 0.017 s, gap 80, nearest 10.7 km #
    # FIT: close with no change to finish #
    # Edit a pick, delete its line to drop it, or add a line. Then save and close.
    # A weight is from 0 (not used) to 1 (full). To cancel, delete every pick.
    #
    # station  channel  phase  time                      weight
    ALD        HHZ      P      2027-01-07T08:15:02.575Z  1.000  # FIT: 0.000 s, 10.7 km, az 354 #
    ALD        HHN      S      2027-01-07T08:15:04.434Z  0.500  # FIT: -0.007 s, 10.7 km, az 354 #
    BRK        HHZ      P      2027-01-07T08:15:03.328Z  1.000  # FIT: +0.003 s, 16.1 km, az 100 #
    COL        HHZ      P      2027-01-07T08:15:03.786Z  1.000  # FIT: -0.010 s, 17.9 km, az 196 #
    COL        HHN      S      2027-01-07T08:15:06.557Z  0.500  # FIT: +0.006 s, 17.9 km, az 196 #
    DRU        HHZ      P      2027-01-07T08:15:04.601Z  1.000  # FIT: -0.026 s, 24.3 km, az 274 #
    DRU        HHN      S      2027-01-07T08:15:08.046Z  0.500  # FIT: +0.043 s, 24.3 km, az 274, worst #
    EGG        BHZ      P      2027-01-07T08:15:08.303Z  1.000
    EGG        HHN      S      2027-01-07T08:15:14.493Z  0.250  # FIT: +0.011 s, 46.3 km, az 34 #
    FEE        HHZ      P      2027-01-07T08:15:07.583Z  1.000  # FIT: +0.014 s, 41.1 km, az 133 #
    FEE        HHN      S      2027-01-07T08:15:13.089Z  0.500  # FIT: -0.010 s, 41.1 km, az 133 #
    # FIT: no S at BRK, 16.1 km, expected 2027-01-07T08:15:05.743Z #
    # FIT: no P at GAP, 27.3 km, expected 2027-01-07T08:15:05.150Z #
    # FIT: no S at GAP, 27.3 km, expected 2027-01-07T08:15:08.907Z #
    # FIT: no P at ZUG, 27.3 km, expected 2027-01-07T08:15:05.150Z #
    # FIT: no S at ZUG, 27.3 km, expected 2027-01-07T08:15:08.907Z #

    """
}

test "a pick with no weight is never the worst, the nearest or the side of a gap" {
  picked = """
    ALD HHZ P 2027-01-07T08:15:04.108Z 0.000
    ALD HHN S 2027-01-07T08:15:04.515Z 0.000
    BRK HHZ P 2027-01-07T08:15:03.458Z 1.000
    BRK HHN S 2027-01-07T08:15:05.517Z 0.500
    COL HHZ P 2027-01-07T08:15:03.782Z 1.000
    COL HHN S 2027-01-07T08:15:06.560Z 0.500
    DRU HHZ P 2027-01-07T08:15:04.745Z 1.000
    DRU HHN S 2027-01-07T08:15:08.242Z 0.500
    EGG HHZ P 2027-01-07T08:15:08.315Z 1.000
    EGG HHN S 2027-01-07T08:15:14.921Z 0.050
    FEE HHZ P 2027-01-07T08:15:07.445Z 1.000
    FEE HHN S 2027-01-07T08:15:12.877Z 0.500

    """

  expect first_sheet(picked) == """
    # FIT: origin 2027-01-07T08:14:59.991Z 46.2000 7.4213, depth 8.47 km, rms 0.091 s, gap 118, nearest 15.5 km #
    # FIT: close with no change to finish #
    # Edit a pick, delete its line to drop it, or add a line. Then save and close.
    # A weight is from 0 (not used) to 1 (full). To cancel, delete every pick.
    #
    # station  channel  phase  time                      weight
    ALD        HHZ      P      2027-01-07T08:15:04.108Z  0.000  # FIT: +1.372 s, 11.2 km, az 352 #
    ALD        HHN      S      2027-01-07T08:15:04.515Z  0.000  # FIT: -0.214 s, 11.2 km, az 352 #
    BRK        HHZ      P      2027-01-07T08:15:03.458Z  1.000  # FIT: +0.180 s, 15.5 km, az 98, worst #
    BRK        HHN      S      2027-01-07T08:15:05.517Z  0.500  # FIT: -0.154 s, 15.5 km, az 98 #
    COL        HHZ      P      2027-01-07T08:15:03.782Z  1.000  # FIT: -0.016 s, 17.6 km, az 198 #
    COL        HHN      S      2027-01-07T08:15:06.560Z  0.500  # FIT: -0.004 s, 17.6 km, az 198 #
    DRU        HHZ      P      2027-01-07T08:15:04.745Z  1.000  # FIT: -0.010 s, 24.9 km, az 275 #
    DRU        HHN      S      2027-01-07T08:15:08.242Z  0.500  # FIT: +0.010 s, 24.9 km, az 275 #
    EGG        HHZ      P      2027-01-07T08:15:08.315Z  1.000  # FIT: -0.075 s, 46.4 km, az 33 #
    EGG        HHN      S      2027-01-07T08:15:14.921Z  0.050  # FIT: +0.384 s, 46.4 km, az 33 #
    FEE        HHZ      P      2027-01-07T08:15:07.445Z  1.000  # FIT: -0.009 s, 40.4 km, az 133 #
    FEE        HHN      S      2027-01-07T08:15:12.877Z  0.500  # FIT: -0.031 s, 40.4 km, az 133 #

    """
}

test "the origin's marks end its note, and the gap can span north" {
  picked = """
    ALD HHZ P 2027-01-07T08:15:05.722Z 1.000
    ALD HHN S 2027-01-07T08:15:09.823Z 0.500
    BRK HHZ P 2027-01-07T08:15:09.423Z 1.000
    BRK HHN S 2027-01-07T08:15:16.243Z 0.500
    COL HHZ P 2027-01-07T08:15:09.896Z 1.000
    COL HHN S 2027-01-07T08:15:17.111Z 0.500
    DRU HHZ P 2027-01-07T08:15:06.165Z 1.000
    DRU HHN S 2027-01-07T08:15:10.670Z 0.500
    EGG HHZ P 2027-01-07T08:15:08.600Z 1.000
    EGG HHN S 2027-01-07T08:15:14.884Z 0.500
    FEE HHZ P 2027-01-07T08:15:14.304Z 1.000
    FEE HHN S 2027-01-07T08:15:24.804Z 0.500

    """

  expect first_sheet(picked) == """
    # FIT: origin 2027-01-07T08:15:00.033Z 46.5015 7.1596, depth 0.00 km, rms 0.071 s, gap 255, nearest 29.0 km, depth held at the model's top #
    # FIT: close with no change to finish #
    # Edit a pick, delete its line to drop it, or add a line. Then save and close.
    # A weight is from 0 (not used) to 1 (full). To cancel, delete every pick.
    #
    # station  channel  phase  time                      weight
    ALD        HHZ      P      2027-01-07T08:15:05.722Z  1.000  # FIT: -0.106 s, 29.0 km, az 140 #
    ALD        HHN      S      2027-01-07T08:15:09.823Z  0.500  # FIT: -0.211 s, 29.0 km, az 140, worst #
    BRK        HHZ      P      2027-01-07T08:15:09.423Z  1.000  # FIT: +0.053 s, 50.3 km, az 135 #
    BRK        HHN      S      2027-01-07T08:15:16.243Z  0.500  # FIT: +0.059 s, 50.3 km, az 135 #
    COL        HHZ      P      2027-01-07T08:15:09.896Z  1.000  # FIT: +0.019 s, 52.3 km, az 164 #
    COL        HHN      S      2027-01-07T08:15:17.111Z  0.500  # FIT: +0.058 s, 52.3 km, az 164 #
    DRU        HHZ      P      2027-01-07T08:15:06.165Z  1.000  # FIT: -0.013 s, 31.6 km, az 188 #
    DRU        HHN      S      2027-01-07T08:15:10.670Z  0.500  # FIT: +0.023 s, 31.6 km, az 188 #
    EGG        HHZ      P      2027-01-07T08:15:08.600Z  1.000  # FIT: -0.001 s, 45.6 km, az 83 #
    EGG        HHN      S      2027-01-07T08:15:14.884Z  0.500  # FIT: +0.035 s, 45.6 km, az 83 #
    FEE        HHZ      P      2027-01-07T08:15:14.304Z  1.000  # FIT: +0.018 s, 78.7 km, az 141 #
    FEE        HHN      S      2027-01-07T08:15:24.804Z  0.500  # FIT: +0.095 s, 78.7 km, az 141 #

    """
}

test "with too few picks, that's the only note" {
  picked = """
    ALD HHZ P 2027-01-07T08:15:02.651Z 1
    ALD HHN S 2027-01-07T08:15:04.574Z 0.5
    BRK HHZ P 2027-01-07T08:15:03.236Z 1
    COL HHZ P 2027-01-07T08:15:03.738Z 0

    """

  expect first_sheet(picked) == """
    # FIT: too few picks to locate #
    # Edit a pick, delete its line to drop it, or add a line. Then save and close.
    # A weight is from 0 (not used) to 1 (full). To cancel, delete every pick.
    #
    # station  channel  phase  time                      weight
    ALD        HHZ      P      2027-01-07T08:15:02.651Z  1.000
    ALD        HHN      S      2027-01-07T08:15:04.574Z  0.500
    BRK        HHZ      P      2027-01-07T08:15:03.236Z  1.000
    COL        HHZ      P      2027-01-07T08:15:03.738Z  0.000

    """
}

fn reading(weight: picks.Weight, ms: Int, azimuth: F64 = 0.0) -> Reading {
  Reading { weight, residual: Seconds.units(ms), km: 1.0, azimuth }
}

test "the worst is the first on a tie, and there's none if all fit" {
  expect find_worst([none, reading(1, 99), reading(0.25, -200), reading(1, 100)]) == 2
  expect find_worst([reading(0.009, 10), reading(0.001, 30), reading(0.1, -3)]) == 0
  expect find_worst([none, reading(1, 0), reading(0, 5000)]) is none
}

test "a pick whose year is mistyped is the worst" {
  var mistyped = event()
  mistyped[3].time += 24h * 365 * each(1, 7000)
  lines =
    add(sheet.write(Event { picks: mistyped }), network()).text.lines().map(line => Text(line))
  expect lines.filter(line => line.contains("worst")).map(line => picks.read_line(line))
    == [Line.pick(mistyped[3])]
}

expect reading(1, 0, 359.5).note(false) == "# FIT: 0.000 s, 1.0 km, az 0 #"
expect reading(1, 0, 359.4).note(true) == "# FIT: 0.000 s, 1.0 km, az 359, worst #"

expect widest_gap([200.0, 10.25, 110.5, 300.0]) == 100.25
expect widest_gap([40.0, 40.0, 40.0]) == 360.0

test "a station's first row gives its place, and a pick's own row gives the pick's" {
  rows = "ALD,EHZ,46.40,7.20,0\nZUG,HHZ,46.40,7.20,700\nZUG,HHN,48.00,7.40,0\n"
  lines = first_sheet("{samples.example_event}ALD EHZ P 2027-01-07T08:15:03Z 0\n", rows).lines()
  expect lines.filter(line => line.contains(" 27.5 km")).map(line => Text(line[..18]))
    == ["ALD        EHZ    ", "# FIT: no P at ZUG", "# FIT: no S at ZUG"]
}

test "a station is missed out to 150 km, before rounding" {
  rows = "IN,HHZ,47.5504,7.4135,0\nOUT,HHZ,47.5509,7.4135,0\n"
  text = first_sheet(samples.example_event, rows)
  expect text.count("at IN, 150.0 km") == 2 and not text.contains("OUT")
}

test "a pick that's put back at its expected time fits" {
  all = event()
  at = each(0..all.size)
  text = add(sheet.write(Event { picks: all[..at] + all[at + 1..] }), network()).text
  expect text.count("expected") == 1
  expect text.ends_with("expected {report.rounded_time(all[at].time)} #\n")
}

test "fresh notes replace the old, and what's typed after one stays" {
  first = first_sheet(samples.example_event)
  edited = first.replace("az 98 #", "az 98 # clear").replace("worst", "bad").replace("finish #", "")
  listed = stations.read(samples.example_stations)
  expect add(edited, Network { ..network(), stations: listed }).text
    == first.replace("# FIT: -0.111", "# clear  # FIT: -0.111")
}

// What an analyst might put at the end of a pick's line.
table Ending | text: Str {
  nothing    | ""
  spaces     | "   "
  hash       | " #"
  comment    | "  # FITS well # twice "
  blank_line | "\n  "
  own_line   | "\n#\tchecked"
}

test "clearing the notes gives back each line as it was typed" (endings: [Ending; 8]) {
  var typed = List<Text>()
  for at, pick in event()[..8].reversed() {
    typed.push(" {pick.cells().join("\t")}{endings[at].text}")
  }

  text = sheet_lines.join(typed)
  noted = add(text, network())
  expect sheet_lines.join(comments.typed_lines(noted.text, :review)) == text
  expect noted.event == picks.read_event(noted.text) and noted.text.count(" km, az ") == 8
}
