// These tests run the real main on a simulated machine.
import server/scenarios { CommandResult, read_file, run_command, start_command, write_file }
import ./samples

// Stands in for the shell that runs the editor. In its Nth run, it copies the sheet to shown-N.
// Then it does what each line of keys-N says: "OLD => NEW", "clear", "paste", "draw" or "exit 1".
// In OLD and NEW, \n and \r stand for LF and CR.
fn fake_editor(_program: Str) -> u8 {
  follow_keys() catch e { io.report(99, "fake editor: {e}") }
}

fn follow_keys() -> u8 {
  sheet_file: Path = "{Env.get("APP_FILE") else panic("the shell is told the sheet's file")}"
  var turn = 1
  while io.exists("shown-{turn}") { turn += 1 }

  var text = io.read_text(sheet_file)
  io.save("shown-{turn}", text)
  if not io.exists("keys-{turn}") { return 0 }

  for step in io.read_text("keys-{turn}").lines() {
    if step == "exit 1" { return 1 }
    if step == "paste" {
      io.copy_file("clipboard", sheet_file)
      continue
    }

    if step == "draw" {
      Console.print("screen {turn}")
      continue
    }

    change = step.replace(`\n`, "\n").replace(`\r`, "\r")
    text = if change.cut_text(" => ") is (from, some(to)) { text.replace(from, to) } else { "" }
    io.save(sheet_file, text)
  }

  0
}

const event_text = """
  ALD HHZ P 2027-01-07T08:15:02.800Z 1
  ALD HHN S 2027-01-07T08:15:04.800Z 0.5
  BRK HHZ P 2027-01-07T08:15:03.250Z 1
  COL HHZ P 2027-01-07T08:15:03.800Z 1
  DRU HHZ P 2027-01-07T08:15:04.700Z 1
  EGG HHZ P 2027-01-07T08:15:08.400Z 1

  """

const command = "event -s stations -m model"

// `keys` is what the analyst does each time that the editor opens.
fn with_editor(keys: [Str], scene: fn()) {
  scenarios.run(
    main,
    autostart: false,
    settings: ["EDITOR=fake"],
    other_programs: fake_editor,
    () => {
      write_file("event", event_text)
      write_file("stations", samples.stations_csv)
      write_file("model", samples.model_csv)
      for index, steps in keys { write_file("keys-{index + 1}", steps) }
      scene()
    },
  )
}

fn shown(turn: Int) -> Text { read_file("shown-{turn}") else panic("the editor opened") }

fn draft_named_in(stderr: Str) -> Text {
  path = stderr.trim_end().cut_text("Your edits are in ").1 else panic("a draft is named")
  read_file(path) else panic("the draft exists")
}

test "an unchanged sheet gives the same origin, and no changes" with scenarios {
  with_editor([], () => {
    outcome = run_command(command)
    expect outcome.exit_code == 0 and outcome.stderr == ""
    expect picks.read_event(shown(1)) == picks.read_event(event_text)

    lines = outcome.stdout.lines()
    expect lines.size == 11 and lines[1].replace("old", "new") == lines[2]
    expect lines[5..].all(line => line.ends_with(" 0.000"))
  })
}

test "a sheet reopens until it's mended, and keeps the other edits" with scenarios {
  keys = ["04.800 => 01.800\nEGG => # EGG", "01.800 => 04.900\nDRU => DRX", "DRX => DRU"]
  with_editor(keys, () => {
    outcome = run_command(command)
    expect shown(2).count("REFUSED") == 1
    expect shown(2).contains("01.800Z  0.500  # REFUSED: this S comes before the P")
    expect shown(3).count("REFUSED") == 1
    expect shown(3).contains("04.700Z  1.000  # REFUSED: channel HHZ isn't in the station list")

    lines = outcome.stdout.lines()
    expect outcome.exit_code == 0 and lines[1].replace("old", "new") != lines[2]
    expect lines[6].ends_with("moved +0.1 s") and lines[10].ends_with("dropped")
    expect read_file("event") == event_text
  })
}

test "giving up on a refused sheet relocates nothing, and keeps the edits" with scenarios {
  (second, reason) = each(
    ("", "the refused sheet was closed with no change"),
    ("on HHZ => on BHZ", "the refused sheet was closed with no change"),  // only our comment
    ("exit 1", "the editor exited with code 1"),
    ("EGG => # EGG\nexit 1", "the editor exited with code 1"),
  )

  with_editor(["04.800 => 01.800", second], () => {
    outcome = run_command("{command} -o mended")
    expect read_file("mended") is none
    expect outcome.exit_code == 1 and outcome.stdout == "" and read_file("shown-3") is none
    expect outcome.stderr.starts_with("picksheet: {reason}, so nothing was relocated. Your edits")
    expect draft_named_in(outcome.stderr).contains("01.800Z  0.500  # REFUSED")
  })
}

test "what's typed at the end of a refused line is an edit, and is kept" with scenarios {
  with_editor(["04.800Z  0.500 => 04.800Z", "\\nBRK =>  0.25\\nBRK"], () => {
    outcome = run_command(command)
    expect read_file("shown-3") is some(reopened) and reopened.contains(" 0.25")
    expect draft_named_in(outcome.stderr).contains(" 0.25")
  })
}

test "closing a refused sheet gives up at once, even if its line ended in a space" with scenarios {
  with_editor(["04.800Z  0.500 => 01.800Z  0.500 "], () => {
    expect run_command(command).exit_code == 1 and read_file("shown-3") is none
  })
}

test "an emptied sheet or a failed editor cancels" with scenarios {
  (keys, reason) =
    each(("clear", "the sheet has no picks"), ("exit 1", "the editor exited with code 1"))
  with_editor([keys], () => {
    expect run_command(command)
      == CommandResult { exit_code: 1, stderr: "picksheet: {reason}, so nothing was relocated\n" }
  })
}

test "an event that already has an S before its P reopens too" with scenarios {
  with_editor(["", "01.800 => 04.800"], () => {
    write_file("event", event_text.replace("04.800", "01.800"))
    expect run_command(command).stdout.contains("moved +3 s") and shown(2).contains("REFUSED")
  })
}

test "a bad file or no editor is reported before anything opens" with scenarios {
  (arguments, message) = each(
    ("gone -s stations -m model", "gone: no such file or folder"),
    ("bad -s stations -m model", "bad: line 1: the phase has to be P or S"),
    ("event -s twice -m model", "twice: FEE HHN is listed twice"),
    ("event -s stations -m flat", "flat: there are no layers"),
    ("{command} -o ./event", "./event: --out can't be one of the input files"),
    ("{command} -o stations", "stations: --out can't be one of the input files"),
    ("{command} -o model", "model: --out can't be one of the input files"),
    ("EDITOR= event -s stations -m model", "set VISUAL or EDITOR to the editor that you use"),
  )

  with_editor([], () => {
    write_file("bad", "ALD HHZ X 2027-01-07T08:15:03.25Z 1\n")
    write_file("twice", "{samples.stations_csv}\nFEE,HHN,0,0,0\n")
    write_file("flat", "top_km,vp,vs\n")
    expect run_command(arguments)
      == CommandResult { exit_code: 2, stderr: "picksheet: {message}\n" }
    expect read_file("shown-1") is none
  })
}

test "saved picks are an event whose old origin is the one that was printed" with scenarios {
  with_editor(["04.800 => 04.900"], () => {
    first = run_command("{command} --out mended").stdout.lines()
    expect read_file("mended")
      == picks.write(picks.read_event(event_text.replace("04.800", "04.900")))

    second = run_command("mended -s stations -m model").stdout.lines()
    expect second[1].replace("old", "new") == first[2]
  })
}

test "if the picks can't be saved, the report still shows them" with scenarios {
  with_editor(["04.800 => 04.900"], () => {
    outcome = run_command("{command} --out gone/mended")
    expect outcome.exit_code == 3 and outcome.stdout.contains("04.900Z")
    expect outcome.stderr
      == "picksheet: the picks weren't saved: gone/mended: no such file or folder\n"
  })
}

test "with the report sent to a file, the editor still draws on the terminal" with scenarios {
  with_editor(["draw\n04.800 => 01.800", "draw\n01.800 => 04.800"], () => {
    tool = start_command(command, has_piped_output: true, has_terminal: true)
    expect tool.wait_for_exit(1m) == 0
    expect tool.terminal_output().words().list() == ["screen", "1", "screen", "2"]
    expect tool.stdout() == run_command(command).stdout
  })
}

test "if the report can't be printed, the edits are kept" with scenarios {
  with_editor(["04.800 => 04.900"], () => {
    tool = start_command(command)
    tool.close_output()
    expect tool.wait_for_exit(1m) == 3
    expect tool.stderr().starts_with("picksheet: the report wasn't printed: ")
    expect picks.read_event(draft_named_in(tool.stderr()))
      == picks.read_event(event_text.replace("04.800", "04.900"))
  })
}

test "--show prints the sheet with its notes, and needs no editor" with scenarios {
  with_editor([], () => {
    outcome = run_command("{each("", "EDITOR= ")}{command} --show")
    expect outcome.exit_code == 0 and outcome.stderr == "" and read_file("shown-1") is none
    expect outcome.stdout.starts_with("# FIT: origin ")
    expect picks.read_event(outcome.stdout) == picks.read_event(event_text)
  })
}

test "--show with an option for editing is a bad input" with scenarios {
  with_editor([], () => {
    outcome = run_command("{command} --show {each("--out fixed.picks", "--review")}")
    expect outcome.exit_code == 2 and outcome.stdout == "" and outcome.stderr.contains("--out")
    expect read_file("fixed.picks") is none and read_file("shown-1") is none
  })
}

const review = "{command} --review"

// As `with_editor`, on the files in example/.
fn with_example(keys: [Str], scene: fn()) {
  with_editor(keys, () => {
    write_file("event", samples.example_event)
    write_file("stations", samples.example_stations)
    scene()
  })
}

fn times_opened() -> Int {
  var turns = 0
  while read_file("shown-{turns + 1}") is not none { turns += 1 }
  turns
}

// Edits the event straight to this sheet, without --review, and saves the picks in `direct`.
fn edit_straight_to(text: Str) -> CommandResult {
  write_file("keys-{times_opened() + 1}", "paste")
  write_file("clipboard", text)
  run_command("{command} --out direct")
}

test "a review reopens with the new fit, and ends when nothing changes" with scenarios {
  with_example(["06.191 => 05.591"; 3], () => {
    outcome = run_command(review)
    expect times_opened() == 2 and shown(1) == samples.example_sheet
    expect shown(2).starts_with("""
      # FIT: origin 2027-01-07T08:15:00.000Z 46.2000 7.4200, depth 7.50 km, rms 0.000 s, gap 77, nearest 11.2 km #
      # FIT: moved 1.3 km, rms was 0.121 s #
      # FIT: close with no change to finish #
      # Edit a pick
      """)
    expect not shown(2).contains("worst")
    expect shown(2).ends_with("no P at FEE, 40.5 km, expected 2027-01-07T08:15:07.451Z #\n")
    expect outcome.exit_code == 0 and outcome == run_command(command)
  })
}

test "a refused round has no notes, and a failed editor keeps every round's edits" with scenarios {
  keys = ["06.191 => 05.591\n# station => # checked BRK\\n# station", "04.574 => 01.574", "exit 1"]
  with_example(keys, () => {
    outcome = run_command("{review} --out fixed.picks")
    expect not shown(3).contains("# FIT:") and shown(3).count("REFUSED") == 1
    expect shown(3).contains("01.574Z  0.500  # REFUSED: this S comes before")
    expect outcome.exit_code == 1 and outcome.stdout == "" and read_file("fixed.picks") is none
    expect draft_named_in(outcome.stderr) == shown(3)
    expect ["05.591", "01.574", "# checked BRK"].all(part => shown(3).contains(part))
  })
}

test "however a review is given up after a change, the draft has the latest edits" with scenarios {
  (second, latest) = each(
    ("exit 1", "04.574"),
    ("04.574 => 04.600\nexit 1", "04.600"),
    ("clear\nexit 1", "04.574"),                 // died while it saved
    ("04.574 => 04.600\n\\n => \\r", "04.600"),  // saved with CR alone
    ("04.574 => 01.574", "01.574"),              // refused, and then closed with no change
  )

  with_example(["06.191 => 05.591", second], () => {
    outcome = run_command("{review} --out fixed.picks")
    expect outcome.exit_code == 1 and outcome.stdout == "" and read_file("fixed.picks") is none
    expect ["05.591", latest].all(part => draft_named_in(outcome.stderr).contains(part))
  })
}

test "deleting every pick cancels a review, even if its notes are left" with scenarios {
  with_example(["06.191 => 05.591", each("clear", "\\n => \\n# ")], () => {
    expect run_command(review) == CommandResult {
      exit_code: 1,
      stderr: "picksheet: the sheet has no picks, so there's no report\n",
    }
  })
}

test "a mended sheet reopens, and is compared with the last origin that was shown" with scenarios {
  with_example(["06.191 => 05.591", "04.574 => 01.574", "01.574 => 04.574"], () => {
    expect run_command(review).exit_code == 0 and times_opened() == 4
    expect shown(4) == shown(2).replace("1.3 km, rms was 0.121", "0.0 km, rms was 0.000")
  })
}

test "a new order, comment or spelling is no change to the picks" with scenarios {
  line = "EGG HHZ P 2027-01-07T09:15:08.388+01:00 1"
  keys = each(
    "worst => fine",
    "az 98 # => az 98 # mine",
    "EGG        HHZ => # \nALD        HHZ => {line}\\nALD HHZ",
  )
  with_example([keys], () => {
    outcome = run_command(review)
    expect outcome.exit_code == 0 and times_opened() == 1
    expect outcome.stdout.lines()[5].starts_with(if keys.contains(line) { "EGG" } else { "ALD" })
  })
}

test "a review that begins with no origin has none to compare with" with scenarios {
  with_editor(["0.000 => 1.000"], () => {
    write_file("event", event_text.replace("00Z 1", "00Z 0"))
    expect run_command(review).stdout.contains("too few picks to locate") and times_opened() == 2
    expect shown(1).starts_with("# FIT: too few picks to locate #\n# Edit")
    expect shown(2).lines()[1] == "# FIT: close with no change to finish #"
  })
}

test "an event that breaks a rule can't be finished as it is" with scenarios {
  with_editor([], () => {
    (from, to) = each(("04.800", "01.800"), ("EGG HHZ", "EGG BHZ"))
    write_file("event", event_text.replace(from, to))
    outcome = run_command(review)
    expect outcome.exit_code == 1 and outcome.stdout == "" and times_opened() == 2
    expect shown(1).starts_with("# FIT: origin") and shown(2).count("REFUSED") == 1
  })
}

// Each of these is one round's keys, and does nothing if the sheet doesn't have what it looks for.
table Move | keys: Str {
  mend     | "06.191 => 05.591"
  undo     | "05.591 => 06.191"
  mistake  | "04.574 => 01.574"
  repair   | "01.574 => 04.574"
  reweight | "0.250 => 0.000"
  drop     | "\\nDRU => \\n# DRU"
  add      | "# FIT: no P at FEE => FEE HHZ P 2027-01-07T08:15:07.4Z 1 # FIT:"
  annotate | "03.738Z => 03.758Z\naz 275 # => az 275 # noisy"
}

// Up to two moves a round, so that a round seldom changes nothing.
test "after any rounds, the notes, the report and --out are those of one edit" (
  rounds: [[Move; 2]; 4],
) with scenarios {
  set_time_limit(120s)
  keys = rounds.map(moves => moves.map(move => move.keys).join("\n")) + [Text(Move.repair.keys)]
  with_example(keys.map(round => round[..]), () => {
    outcome = run_command("{review} --out reviewed")
    last = shown(times_opened())
    if last.contains("REFUSED") {
      expect outcome.exit_code == 1 and outcome.stdout == "" and read_file("reviewed") is none
      expect draft_named_in(outcome.stderr) == last
      return
    }

    expect outcome.exit_code == 0 and outcome == edit_straight_to(last)
    expect read_file("reviewed") == read_file("direct")

    // The report's new origin and residuals are the ones in the last sheet.
    report = outcome.stdout.lines().map(line => line.words().list())
    [_, time, north, east, depth, rms, ..] = report[2] else panic("it's the new origin")
    expect last.starts_with("# FIT: origin {time} {north} {east}, depth {depth} km, rms {rms} s")
    for at, line in last.lines().filter(line => not line.starts_with("#")) {
      expect line.contains("# FIT: {report[5 + at][6]} s,")
    }
  })
}
