// These tests run the real main on a simulated machine.
import file_details
import server/scenarios { CommandResult, read_file, run_command, start_command, write_file }
import ./samples

// Stands in for the shell that runs the editor. In its Nth run, it copies the sheet to shown-N.
// Then it does what each line of keys-N says: "OLD => NEW", "clear", "cut" (to 300 bytes), "paste",
// "draw", "link FILE" (from fixed.picks) or "exit 1". In OLD and NEW, \n and \r stand for LF and
// CR.
fn fake_editor(_program: Str) -> u8 {
  follow_keys() catch e { io.report(99, "fake editor: {e}") }
}

fn follow_keys() -> u8 {
  sheet_file: Path = "{Env.get("APP_FILE") else panic("the shell is told the sheet's file")}"
  var turn = 1
  while io.exists("shown-{turn}") { turn += 1 }

  var text = io.read_text(sheet_file)
  io.save("shown-{turn}", text)
  if not io.exists("keys-{turn}") { return 0 }

  for step in io.read_text("keys-{turn}").lines() {
    if step == "exit 1" { return 1 }
    if step == "paste" {
      io.copy_file("clipboard", sheet_file)
      continue
    }

    if step == "cut" {
      io.save(sheet_file, text.first_bytes(300))
      continue
    }

    if step.strip_prefix("link ") is some(target) {
      file_details.make_symlink(system.any_path(target), "fixed.picks")
      continue
    }

    if step == "draw" {
      Console.print("screen {turn}")
      continue
    }

    change = step.replace(`\n`, "\n").replace(`\r`, "\r")
    text = if change.cut_text(" => ") is (from, some(to)) { text.replace(from, to) } else { "" }
    io.save(sheet_file, text)
  }

  0
}

pub const event_text = """
  ALD HHZ P 2027-01-07T08:15:02.800Z 1
  ALD HHN S 2027-01-07T08:15:04.800Z 0.5
  BRK HHZ P 2027-01-07T08:15:03.250Z 1
  COL HHZ P 2027-01-07T08:15:03.800Z 1
  DRU HHZ P 2027-01-07T08:15:04.700Z 1
  EGG HHZ P 2027-01-07T08:15:08.400Z 1

  """

// Keys for that event, each of which moves ALD's S. `misplace_s` puts it before its P.
pub const delay_s = "04.800 => 04.900"
pub const misplace_s = "04.800 => 01.800"
pub const restore_s = "01.800 => 04.800"

pub const delayed_event: Text = event_text.replace("04.800", "04.900")

// Keys for the example. `mend` moves BRK's late S to where it belongs, and `undo` moves it back.
// `slip` puts ALD's S before its P, and `repair` moves that back.
pub const mend = "06.191 => 05.591"
pub const undo = "05.591 => 06.191"
pub const slip = "04.574 => 01.574"
pub const repair = "01.574 => 04.574"
pub const mend_and_slip = "{mend}\n{slip}"

pub const mended_event: Text = samples.example_event.replace("06.191", "05.591")

// Keys that add a line at the end of the example's sheet, which has no notes.
pub fn add_last(line: Str) -> Text { "12.896Z  0.250 => 12.896Z  0.250\\n{line}" }

pub const command = "event -s stations -m model"
pub const review = "{command} --review"

// `keys` is what the analyst does each time that the editor opens.
pub fn with_editor(keys: [Str], scene: fn()) {
  scenarios.run(
    main,
    autostart: false,
    settings: ["EDITOR=fake"],
    other_programs: fake_editor,
    () => {
      write_file("event", event_text)
      write_file("stations", samples.stations_csv)
      write_file("model", samples.model_csv)
      for index, steps in keys { write_file("keys-{index + 1}", steps) }
      scene()
    },
  )
}

// As `with_editor`, on the files in example/.
pub fn with_example(keys: [Str], scene: fn()) {
  with_editor(keys, () => {
    write_file("event", samples.example_event)
    write_file("stations", samples.example_stations)
    scene()
  })
}

// Runs --show on this event, with the example's stations and a model that has this top.
pub fn show_event(text: Str, top_km: Str = "0") -> CommandResult {
  write_file("event", text)
  write_file("model", samples.model_csv.replace("\n0,", "\n{top_km},"))
  run_command("{command} --show")
}

pub fn shown(turn: Int) -> Text { read_file("shown-{turn}") else panic("the editor opened") }

pub fn times_opened() -> Int {
  var turns = 0
  while read_file("shown-{turns + 1}") is not none { turns += 1 }
  turns
}

// What --out holds once this event has been saved.
pub fn saved_form(text: Str) -> Text { picks.write(picks.read_event(text)) }

// What's in each file that a message hands over, in order. It expects the words that go with them.
pub fn files_named_in(stderr: Str) -> List<Text> {
  paths = stderr.words().filter(word => word.ends_with(".picks"))
  match paths {
    [] => {}
    [path] => expect stderr.ends_with(". Your edits are in {path}\n")
    [reopened, left] => expect stderr.ends_with(
      ". The sheet as it reopened is in {reopened} (with your earlier edits), and what the editor left is in {left}\n"
    )
    else => panic("at most two files are named")
  }

  paths.map(path => read_file(path) else panic("a file that's named exists"))
}

test "an event's depth holds its origin, and goes above the heading" with scenarios {
  with_example([], () => {
    text = "{samples.example_event}depth 4.3  # as the rest of the swarm\n"
    expected = """
      # FIT: origin 2027-01-07T08:15:00.189Z 46.2005 7.4137, depth 4.30 km, rms 0.179 s, gap 79, nearest 11.1 km, depth held as asked #
      # FIT: close with no change to finish #
      # Edit a pick, delete its line to drop it, or add a line. Then save and close.
      # A weight is from 0 (not used) to 1 (full). To cancel, delete every pick.
      #
      depth 4.30
      # station  channel  phase  time                      weight
      ALD        HHZ      P      2027-01-07T08:15:02.651Z  1.000  # FIT: +0.044 s, 11.1 km, az 355 #
      ALD        HHN      S      2027-01-07T08:15:04.574Z  0.500  # FIT: +0.219 s, 11.1 km, az 355 #
      BRK        HHZ      P      2027-01-07T08:15:03.236Z  1.000  # FIT: -0.135 s, 16.1 km, az 98 #
      BRK        HHN      S      2027-01-07T08:15:06.191Z  0.500  # FIT: +0.508 s, 16.1 km, az 98, worst #
      COL        HHZ      P      2027-01-07T08:15:03.738Z  1.000  # FIT: -0.037 s, 17.4 km, az 196 #
      COL        HHN      S      2027-01-07T08:15:06.452Z  0.500  # FIT: +0.078 s, 17.4 km, az 196 #
      DRU        HHZ      P      2027-01-07T08:15:04.708Z  1.000  # FIT: -0.029 s, 24.3 km, az 275 #
      DRU        HHN      S      2027-01-07T08:15:08.145Z  0.500  # FIT: +0.091 s, 24.3 km, az 275 #
      EGG        HHZ      P      2027-01-07T08:15:08.388Z  1.000  # FIT: -0.189 s, 46.7 km, az 34 #
      EGG        HHN      S      2027-01-07T08:15:14.527Z  0.250  # FIT: -0.188 s, 46.7 km, az 34 #
      FEE        HHN      S      2027-01-07T08:15:12.896Z  0.250  # FIT: -0.224 s, 40.8 km, az 133 #
      # FIT: no P at FEE, 40.8 km, expected 2027-01-07T08:15:07.660Z #

      """

    expect show_event(text) == CommandResult { exit_code: 0, stdout: expected }
  })
}

test "a depth that's asked for at the model's top has only its own mark" with scenarios {
  with_example([], () => {
    text = """
      depth 0
      ALD HHZ P 2027-01-07T08:15:02.651Z 1
      BRK HHZ P 2027-01-07T08:15:03.236Z 1
      COL HHZ P 2027-01-07T08:15:03.738Z 1
      DRU HHZ P 2027-01-07T08:15:04.714Z 1

      """

    expected = """
      # FIT: origin 2027-01-07T08:15:00.023Z 46.1951 7.4141, depth 0.00 km, rms 0.179 s, gap 101, nearest 11.7 km, depth held as asked #
      # FIT: close with no change to finish #
      # Edit a pick, delete its line to drop it, or add a line. Then save and close.
      # A weight is from 0 (not used) to 1 (full). To cancel, delete every pick.
      #
      depth 0.00
      # station  channel  phase  time                      weight
      ALD        HHZ      P      2027-01-07T08:15:02.651Z  1.000  # FIT: +0.175 s, 11.7 km, az 355 #
      BRK        HHZ      P      2027-01-07T08:15:03.236Z  1.000  # FIT: -0.119 s, 16.0 km, az 96 #
      COL        HHZ      P      2027-01-07T08:15:03.738Z  1.000  # FIT: +0.173 s, 16.9 km, az 197 #
      DRU        HHZ      P      2027-01-07T08:15:04.714Z  1.000  # FIT: -0.229 s, 24.4 km, az 277, worst #
      # FIT: no S at ALD, 11.7 km, expected 2027-01-07T08:15:04.228Z #
      # FIT: no S at BRK, 16.0 km, expected 2027-01-07T08:15:05.736Z #
      # FIT: no S at COL, 16.9 km, expected 2027-01-07T08:15:06.095Z #
      # FIT: no S at DRU, 24.4 km, expected 2027-01-07T08:15:08.512Z #
      # FIT: no P at FEE, 40.4 km, expected 2027-01-07T08:15:07.781Z #
      # FIT: no S at FEE, 40.4 km, expected 2027-01-07T08:15:13.429Z #
      # FIT: no P at EGG, 47.2 km, expected 2027-01-07T08:15:08.852Z #
      # FIT: no S at EGG, 47.2 km, expected 2027-01-07T08:15:15.292Z #

      """

    expect show_event(text) == CommandResult { exit_code: 0, stdout: expected }
  })
}

test "a depth can be above sea level, if the model's top is" with scenarios {
  with_example([], () => {
    text = """
      ALD HHZ P 2027-01-07T08:15:02.651Z 1
      ALD HHN S 2027-01-07T08:15:04.574Z 0.5
        depth   -0.25
      BRK HHZ P 2027-01-07T08:15:03.236Z 1
      COL HHZ P 2027-01-07T08:15:03.738Z 1
      DRU HHZ P 2027-01-07T08:15:04.708Z 1

      """

    expected = """
      # FIT: origin 2027-01-07T08:15:00.041Z 46.1915 7.4136, depth -0.25 km, rms 0.202 s, gap 103, nearest 12.1 km, depth held as asked #
      # FIT: close with no change to finish #
      # Edit a pick, delete its line to drop it, or add a line. Then save and close.
      # A weight is from 0 (not used) to 1 (full). To cancel, delete every pick.
      #
      depth -0.25
      # station  channel  phase  time                      weight
      ALD        HHZ      P      2027-01-07T08:15:02.651Z  1.000  # FIT: +0.081 s, 12.1 km, az 355 #
      ALD        HHN      S      2027-01-07T08:15:04.574Z  0.500  # FIT: +0.198 s, 12.1 km, az 355 #
      BRK        HHZ      P      2027-01-07T08:15:03.236Z  1.000  # FIT: -0.137 s, 16.0 km, az 95 #
      COL        HHZ      P      2027-01-07T08:15:03.738Z  1.000  # FIT: +0.242 s, 16.5 km, az 197 #
      DRU        HHZ      P      2027-01-07T08:15:04.708Z  1.000  # FIT: -0.285 s, 24.4 km, az 278, worst #
      # FIT: no S at BRK, 16.0 km, expected 2027-01-07T08:15:05.753Z #
      # FIT: no S at COL, 16.5 km, expected 2027-01-07T08:15:05.964Z #
      # FIT: no S at DRU, 24.4 km, expected 2027-01-07T08:15:08.583Z #
      # FIT: no P at FEE, 40.2 km, expected 2027-01-07T08:15:07.790Z #
      # FIT: no S at FEE, 40.2 km, expected 2027-01-07T08:15:13.429Z #
      # FIT: no P at EGG, 47.5 km, expected 2027-01-07T08:15:08.961Z #
      # FIT: no S at EGG, 47.5 km, expected 2027-01-07T08:15:15.465Z #

      """

    expect show_event(text, "-2.5") == CommandResult { exit_code: 0, stdout: expected }
  })
}

test "with a depth, three arrivals are still too few" with scenarios {
  with_example([], () => {
    text = """
      depth 800
      ALD HHZ P 2027-01-07T08:15:02.651Z 1
      BRK HHZ P 2027-01-07T08:15:03.236Z 1
      COL HHZ P 2027-01-07T08:15:03.738Z 1

      """

    expected = """
      # FIT: too few picks to locate #
      # Edit a pick, delete its line to drop it, or add a line. Then save and close.
      # A weight is from 0 (not used) to 1 (full). To cancel, delete every pick.
      #
      depth 800.00
      # station  channel  phase  time                      weight
      ALD        HHZ      P      2027-01-07T08:15:02.651Z  1.000
      BRK        HHZ      P      2027-01-07T08:15:03.236Z  1.000
      COL        HHZ      P      2027-01-07T08:15:03.738Z  1.000

      """

    expect show_event(text) == CommandResult { exit_code: 0, stdout: expected }
  })
}

test "a bad or second depth in the event's file is a bad input" with scenarios {
  range = picks.Malformed.depth.message
  (first, last, message) = each(
    ("", "depth -0.01", "{range}"),
    ("", "depth 800.01", "{range}"),
    ("depth 5.001\n", "", "line 1: {range}"),
    ("depth 5\n", "depth 5", "line 15: the depth is given twice"),
  )

  with_example([], () => {
    write_file("event", "{first}{samples.example_event}{last}\n")
    expect run_command(each("{command} --show", "{command}", "{review}"))
      == CommandResult { exit_code: 2, stderr: "picksheet: event: {message}\n" }
    expect times_opened() == 0
  })
}

test "the sheet's depth holds the new origin alone, and is saved in --out" with scenarios {
  with_example(["{mend}\n{add_last("depth 5")}"], () => {
    outcome = run_command("{command} --out fixed.picks")
    expect outcome.exit_code == 0 and outcome.stdout.lines().size == 16
    expect outcome.stdout.starts_with("""
      origin  time                      latitude  longitude  depth km  rms s
      old     2027-01-07T08:14:59.948Z   46.2013     7.4135      8.72  0.121
      new     2027-01-07T08:15:00.129Z   46.1995     7.4201      5.00  0.075  depth held as asked

      """)
    expect read_file("fixed.picks") is some(saved) and saved.starts_with("depth 5.00\n# station")

    // Left alone, the saved depth holds both origins.
    again = run_command("fixed.picks -s stations -m model").stdout.lines().map(line => Text(line))
    expect again[2] == outcome.stdout.lines()[2] and again[1].replace("old", "new") == again[2]
    expect again[5..].all(line => line.ends_with(" 0.000"))
  })
}

test "a depth that's out of range reopens the sheet, and is in the draft" with scenarios {
  with_example([add_last("depth 800.01")], () => {
    outcome = run_command("{command} --out fixed.picks")
    expect times_opened() == 2
    expect shown(2) == "{shown(1)}depth 800.01  # REFUSED: {picks.Malformed.depth.message} #\n"
    expect outcome.exit_code == 1 and outcome.stdout == "" and read_file("fixed.picks") is none
    expect files_named_in(outcome.stderr) == [shown(2)]
  })
}

test "deleting the event's depth line frees the new origin" with scenarios {
  with_example(["depth 4.30\\n => "], () => {
    write_file("event", "depth 4.3\n{samples.example_event}")
    lines = run_command("{each(command, review)} --out fixed.picks").stdout.lines()
    expect lines[1].ends_with(" 4.30  0.179  depth held as asked")
    expect lines[2] == "new     2027-01-07T08:14:59.948Z   46.2013     7.4135      8.72  0.121"
    expect read_file("fixed.picks") == saved_form(samples.example_event)
  })
}

test "a review reopens for a new depth alone, and not for a new spelling of it" with scenarios {
  keys = ["# station => depth 5 # swarm\\n# station", "depth 5 # => depth 4.3 #", "4.3 # => 4.30 #"]
  with_example(keys, () => {
    outcome = run_command(review)
    expect outcome.exit_code == 0 and times_opened() == 3
    expect shown(2).contains(", depth 5.00 km, ") and shown(2).contains("\ndepth 5 # swarm\n")
    expect shown(3).contains("depth held as asked #\n# FIT: moved 0.7 km")
    expect outcome.stdout.lines()[2].ends_with(" 4.30  0.179  depth held as asked")
  })
}

test "on a full disk, the reopened sheet is printed, and what's left is still named" {
  gave_up = GaveUp {
    reason: :editor_failed(:exited(1)),
    draft: :unsaved("sheet"),
    left: "cut.picks",
  }

  expect stop_for(gave_up, :single).message
    .ends_with("is printed above (it couldn't be saved), and what the editor left is in cut.picks")
  expect Stderr.write.calls.flat_map(call => call.args.bytes) == "sheet\n".bytes
}

// Three sensors in one well, with exact picks from 5 km away and 2 km deep.
fn with_borehole(keys: [Str], scene: fn()) {
  with_editor(keys, () => {
    write_file("model", "top_km,vp,vs\n0,6,3.5\n")
    write_file(
      "stations",
      """
        station,channel,latitude,longitude,elevation_m
        W1,HHZ,46.0,7.0,0
        W2,HHZ,46.0,7.0,-750
        W3,HHZ,46.0,7.0,-1500

        """,
    )
    write_file(
      "event",
      """
        W1 HHZ P 2027-01-07T08:15:00.898Z 1
        W1 HHZ S 2027-01-07T08:15:01.539Z 1
        W2 HHZ P 2027-01-07T08:15:00.859Z 1
        W2 HHZ S 2027-01-07T08:15:01.473Z 1
        W3 HHZ P 2027-01-07T08:15:00.837Z 1
        W3 HHZ S 2027-01-07T08:15:01.436Z 1

        """,
    )
    scene()
  })
}

test "a borehole's origin is the best fit, due north of it, and is marked" with scenarios {
  with_borehole([], () => {
    expected = """
      # FIT: origin 2027-01-07T08:14:59.999Z 46.0450 7.0000, depth 2.01 km, rms 0.000 s, gap 360, nearest 5.0 km, bearing unknown #
      # FIT: close with no change to finish #
      # Edit a pick, delete its line to drop it, or add a line. Then save and close.
      # A weight is from 0 (not used) to 1 (full). To cancel, delete every pick.
      #
      # station  channel  phase  time                      weight
      W1         HHZ      P      2027-01-07T08:15:00.898Z  1.000  # FIT: 0.000 s, 5.0 km, az 180 #
      W1         HHZ      S      2027-01-07T08:15:01.539Z  1.000  # FIT: 0.000 s, 5.0 km, az 180 #
      W2         HHZ      P      2027-01-07T08:15:00.859Z  1.000  # FIT: 0.000 s, 5.0 km, az 180 #
      W2         HHZ      S      2027-01-07T08:15:01.473Z  1.000  # FIT: 0.000 s, 5.0 km, az 180 #
      W3         HHZ      P      2027-01-07T08:15:00.837Z  1.000  # FIT: 0.000 s, 5.0 km, az 180 #
      W3         HHZ      S      2027-01-07T08:15:01.436Z  1.000  # FIT: 0.000 s, 5.0 km, az 180 #

      """

    expect run_command("{command} --show") == CommandResult { exit_code: 0, stdout: expected }
  })
}

test "the report has that mark too, with the depth free or held" with scenarios {
  with_borehole(["# station => depth 2\\n# station"], () => {
    expect run_command(command).stdout.lines()[1..3].map(line => line.words().list()[2..].join(" "))
      == [
        "46.0450 7.0000 2.01 0.000 bearing unknown",
        "46.0450 7.0000 2.00 0.000 depth held as asked bearing unknown",
      ]
  })
}

test "a pick with no weight from elsewhere doesn't give a borehole's bearing" with scenarios {
  with_editor([], () => {
    write_file(
      "stations",
      """
        station,channel,latitude,longitude,elevation_m
        B1,HHZ,-38.62,176.1,400
        B2,HHZ,-38.62,176.1,-300
        B3,HHZ,-38.62,176.1,-1000
        B4,HHZ,-38.62,176.1,-1800
        TOP,HHZ,-38.6,176.2,520

        """,
    )
    text = """
      depth 4.5
      B1 HHZ P 2027-01-07T08:15:01.132Z 1.000
      B1 HHZ S 2027-01-07T08:15:01.930Z 0.500
      B2 HHZ P 2027-01-07T08:15:00.997Z 1.000
      B2 HHZ S 2027-01-07T08:15:01.726Z 0.500
      B3 HHZ P 2027-01-07T08:15:00.874Z 1.000
      B3 HHZ S 2027-01-07T08:15:01.516Z 0.500
      B4 HHZ P 2027-01-07T08:15:00.750Z 1.000
      B4 HHZ S 2027-01-07T08:15:01.288Z 0.500
      TOP HHZ P 2027-01-07T08:15:01.752Z 0.000

      """

    expected = """
      # FIT: origin 2027-01-07T08:15:00.002Z -38.5932 176.1000, depth 4.50 km, rms 0.004 s, gap 360, nearest 3.0 km, depth held as asked, bearing unknown #
      # FIT: close with no change to finish #
      # Edit a pick, delete its line to drop it, or add a line. Then save and close.
      # A weight is from 0 (not used) to 1 (full). To cancel, delete every pick.
      #
      depth 4.50
      # station  channel  phase  time                      weight
      B1         HHZ      P      2027-01-07T08:15:01.132Z  1.000  # FIT: +0.006 s, 3.0 km, az 180, worst #
      B1         HHZ      S      2027-01-07T08:15:01.930Z  0.500  # FIT: -0.006 s, 3.0 km, az 180 #
      B2         HHZ      P      2027-01-07T08:15:00.997Z  1.000  # FIT: -0.003 s, 3.0 km, az 180 #
      B2         HHZ      S      2027-01-07T08:15:01.726Z  0.500  # FIT: +0.005 s, 3.0 km, az 180 #
      B3         HHZ      P      2027-01-07T08:15:00.874Z  1.000  # FIT: -0.005 s, 3.0 km, az 180 #
      B3         HHZ      S      2027-01-07T08:15:01.516Z  0.500  # FIT: +0.002 s, 3.0 km, az 180 #
      B4         HHZ      P      2027-01-07T08:15:00.750Z  1.000  # FIT: +0.002 s, 3.0 km, az 180 #
      B4         HHZ      S      2027-01-07T08:15:01.288Z  0.500  # FIT: -0.001 s, 3.0 km, az 180 #
      TOP        HHZ      P      2027-01-07T08:15:01.752Z  0.000  # FIT: -0.202 s, 8.7 km, az 95 #
      # FIT: no S at TOP, 8.7 km, expected 2027-01-07T08:15:03.366Z #

      """

    expect show_event(text) == CommandResult { exit_code: 0, stdout: expected }
  })
}
