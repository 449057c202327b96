// What --out gets, and what it never replaces.
import server/scenarios { CommandResult, read_file, run_command, write_file }
import ../main {
  command, delay_s, delayed_event, mend, mended_event, review, saved_form, shown, times_opened,
  undo, with_editor, with_example,
}
import ../samples

test "saved picks are an event whose old origin is the one that was printed" with scenarios {
  with_editor([delay_s], () => {
    first = run_command("{command} --out mended").stdout.lines()
    expect read_file("mended") == saved_form(delayed_event)

    second = run_command("mended -s stations -m model").stdout.lines()
    expect second[1].replace("old", "new") == first[2]
  })
}

test "if the picks can't be saved, the report still shows them" with scenarios {
  with_editor([delay_s], () => {
    outcome = run_command("{command} --out gone/mended")
    expect outcome.exit_code == 3 and outcome.stdout.contains("04.900Z")
    expect outcome.stderr
      == "picksheet: the picks weren't saved: gone/mended: no such file or folder\n"
  })
}

test "an --out that's an input is refused before anything opens" with scenarios {
  out = each("./event", "stations", "./stations", "model")
  with_editor([], () => {
    expect run_command("{command} -o {out}") == CommandResult {
      exit_code: 2,
      stderr: "picksheet: {out}: --out can't be one of the input files\n",
    }

    expect read_file("shown-1") is none
  })
}

test "an --out that's made a link to an input during the edit isn't written" with scenarios {
  input = each("event", "stations", "model")
  with_example(["{mend}\nlink {input}"], () => {
    before = read_file(input)
    outcome = run_command("{each(command, review)} --out fixed.picks")
    expect read_file(input) == before
    expect outcome.exit_code == 3 and outcome.stdout.contains("moved -0.6 s")
    expect outcome.stderr
      == "picksheet: the picks weren't saved: fixed.picks: --out can't be one of the input files\n"
  })
}

test "running again with no edit keeps the corrections in --out" with scenarios {
  with_example([mend], () => {
    again = "{each(command, review)} --out fixed.picks"
    expect run_command(again).exit_code == 0

    outcome = run_command(again)
    expect read_file("fixed.picks") == saved_form(mended_event)
    expect outcome == CommandResult {
      exit_code: 3,
      stdout: run_command(command).stdout,
      stderr: "picksheet: --out was kept, since you changed nothing and fixed.picks holds something else\n",
    }

    lines = outcome.stdout.lines()
    expect lines[1].replace("old", "new") == lines[2]
  })
}

test "with no edit, a missing --out is written, and running again succeeds too" with scenarios {
  with_example([], () => {
    again = "{each(command, review)} --out fixed.picks"
    expect run_command(again).exit_code == 0 and run_command(again).exit_code == 0
    expect read_file("fixed.picks") == saved_form(samples.example_event)
  })
}

// Rounds that end on the event's own picks and depth.
const no_edits = [
  "",
  "0.500 => 0.5 # checked",
  "EGG        HHZ => # \nALD        HHZ => EGG HHZ P 2027-01-07T09:15:08.388+01:00 1\\nALD HHZ",
]

const edits = [
  "06.191 => 06.191001",
  "0.250 => 0.251",
  "\\nFEE => \\n# FEE",
  "# station => depth 5\\n#",
]

test "--out is kept just when there's no edit, and it holds something else" with scenarios {
  set_time_limit(120s)
  keys = each(no_edits.list() + edits.list())
  with_example([keys; 2], () => {
    fresh = run_command("{command} --out fresh")
    wanted = read_file("fresh") else panic("a missing --out is written")
    held = each(wanted, "", "\n", wanted.replace("ALD", "ALE"))
    write_file("fixed.picks", held)

    outcome = run_command("{command} --out fixed.picks")
    is_kept = no_edits.has(keys) and held != wanted and held != ""
    expect read_file("fixed.picks") == if is_kept { held } else { wanted }
    expect outcome.exit_code == (if is_kept { 3 } else { 0 }) and outcome.stdout == fresh.stdout
  })
}

test "a review whose edit is undone is a run with no edit" with scenarios {
  with_example([mend, undo], () => {
    write_file("fixed.picks", mended_event)
    expect run_command("{review} --out fixed.picks").exit_code == 3 and times_opened() == 3
    expect read_file("fixed.picks") == mended_event
  })
}
