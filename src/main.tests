// Runs the real main on a simulated machine, with a fake editor. The tests that use this are in
// scenes/, which has a file for each subject.
import file_details
import system
import server/scenarios { CommandResult, read_file, run_command, write_file }
import ./samples

// Stands in for the shell that runs the editor. In its Nth run, it copies the sheet to shown-N.
// Then it does what each line of keys-N says: "OLD => NEW", "clear", "cut" (to 300 bytes), "paste",
// "draw", "link FILE" (from fixed.picks) or "exit 1". In OLD and NEW, \n and \r stand for LF and
// CR.
fn fake_editor(_program: Str) -> u8 {
  follow_keys() catch e { io.report(99, "fake editor: {e}") }
}

fn follow_keys() -> u8 {
  sheet_file: Path = "{Env.get("APP_FILE") else panic("the shell is told the sheet's file")}"
  var turn = 1
  while io.exists("shown-{turn}") { turn += 1 }

  var text = io.read_text(sheet_file)
  io.save("shown-{turn}", text)
  if not io.exists("keys-{turn}") { return 0 }

  for step in io.read_text("keys-{turn}").lines() {
    if step == "exit 1" { return 1 }
    if step == "paste" {
      io.copy_file("clipboard", sheet_file)
      continue
    }

    if step == "cut" {
      io.save(sheet_file, text.first_bytes(300))
      continue
    }

    if step.strip_prefix("link ") is some(target) {
      file_details.make_symlink(system.any_path(target), "fixed.picks")
      continue
    }

    if step == "draw" {
      Console.print("screen {turn}")
      continue
    }

    change = step.replace(`\n`, "\n").replace(`\r`, "\r")
    text = if change.cut_text(" => ") is (from, some(to)) { text.replace(from, to) } else { "" }
    io.save(sheet_file, text)
  }

  0
}

pub const event_text = """
  ALD HHZ P 2027-01-07T08:15:02.800Z 1
  ALD HHN S 2027-01-07T08:15:04.800Z 0.5
  BRK HHZ P 2027-01-07T08:15:03.250Z 1
  COL HHZ P 2027-01-07T08:15:03.800Z 1
  DRU HHZ P 2027-01-07T08:15:04.700Z 1
  EGG HHZ P 2027-01-07T08:15:08.400Z 1

  """

// Keys for that event, each of which moves ALD's S. `misplace_s` puts it before its P.
pub const delay_s = "04.800 => 04.900"
pub const misplace_s = "04.800 => 01.800"
pub const restore_s = "01.800 => 04.800"

pub const delayed_event: Text = event_text.replace("04.800", "04.900")

// Keys for the example. `mend` moves BRK's late S to where it belongs, and `undo` moves it back.
// `slip` puts ALD's S before its P, and `repair` moves that back.
pub const mend = "06.191 => 05.591"
pub const undo = "05.591 => 06.191"
pub const slip = "04.574 => 01.574"
pub const repair = "01.574 => 04.574"
pub const mend_and_slip = "{mend}\n{slip}"

pub const mended_event: Text = samples.example_event.replace("06.191", "05.591")

// Keys that add a line at the end of the example's sheet, which has no notes.
pub fn add_last(line: Str) -> Text { "12.896Z  0.250 => 12.896Z  0.250\\n{line}" }

pub const command = "event -s stations -m model"
pub const review = "{command} --review"

// `keys` is what the analyst does each time that the editor opens.
pub fn with_editor(keys: [Str], scene: fn()) {
  scenarios.run(
    main,
    autostart: false,
    settings: ["EDITOR=fake"],
    other_programs: fake_editor,
    () => {
      write_file("event", event_text)
      write_file("stations", samples.stations_csv)
      write_file("model", samples.model_csv)
      for index, steps in keys { write_file("keys-{index + 1}", steps) }
      scene()
    },
  )
}

// As `with_editor`, on the files in example/.
pub fn with_example(keys: [Str], scene: fn()) {
  with_editor(keys, () => {
    write_file("event", samples.example_event)
    write_file("stations", samples.example_stations)
    scene()
  })
}

// Runs --show on this event, with the example's stations and a model that has this top.
pub fn show_event(text: Str, top_km: Str = "0") -> CommandResult {
  write_file("event", text)
  write_file("model", samples.model_csv.replace("\n0,", "\n{top_km},"))
  run_command("{command} --show")
}

pub fn shown(turn: Int) -> Text { read_file("shown-{turn}") else panic("the editor opened") }

pub fn times_opened() -> Int {
  var turns = 0
  while read_file("shown-{turns + 1}") is not none { turns += 1 }
  turns
}

// What --out holds once this event has been saved.
pub fn saved_form(text: Str) -> Text { picks.write(picks.read_event(text)) }

// What's in each file that a message hands over, in order. It expects the words that go with them.
pub fn files_named_in(stderr: Str) -> List<Text> {
  paths = stderr.words().filter(word => word.ends_with(".picks"))
  match paths {
    [] => {}
    [path] => expect stderr.ends_with(". Your edits are in {path}\n")
    [reopened, left] => expect stderr.ends_with(
      ". The sheet as it reopened is in {reopened} (with your earlier edits), and what the editor left is in {left}\n"
    )
    else => panic("at most two files are named")
  }

  paths.map(path => read_file(path) else panic("a file that's named exists"))
}
