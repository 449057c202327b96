// One edit, from the first sheet to the report, with any refusals on the way.
import server/scenarios { read_file, run_command, start_command, write_file }
import ../main { command, event_text, files_named_in, misplace_s, restore_s, shown, with_editor }
import ../picks

test "an unchanged sheet gives the same origin, and no changes" with scenarios {
  with_editor([], () => {
    outcome = run_command(command)
    expect outcome.exit_code == 0 and outcome.stderr == ""
    expect picks.read_event(shown(1)) == picks.read_event(event_text)

    lines = outcome.stdout.lines()
    expect lines.size == 11 and lines[1].replace("old", "new") == lines[2]
    expect lines[5..].all(line => line.ends_with(" 0.000"))
  })
}

test "a sheet reopens until it's mended, and keeps the other edits" with scenarios {
  keys = ["{misplace_s}\nEGG => # EGG", "01.800 => 04.900\nDRU => DRX", "DRX => DRU"]
  with_editor(keys, () => {
    outcome = run_command(command)
    expect shown(2).count("REFUSED") == 1
    expect shown(2).contains("01.800Z  0.500  # REFUSED: this S comes before the P")
    expect shown(3).count("REFUSED") == 1
    expect shown(3).contains("04.700Z  1.000  # REFUSED: channel HHZ isn't in the station list")

    lines = outcome.stdout.lines()
    expect outcome.exit_code == 0 and lines[1].replace("old", "new") != lines[2]
    expect lines[6].ends_with("moved +0.1 s") and lines[10].ends_with("dropped")
    expect read_file("event") == event_text
  })
}

test "what's typed at the end of a refused line is an edit, and is kept" with scenarios {
  with_editor(["04.800Z  0.500 => 04.800Z", "\\nBRK =>  0.25\\nBRK"], () => {
    outcome = run_command(command)
    expect read_file("shown-3") is some(reopened) and reopened.contains(" 0.25")
    expect files_named_in(outcome.stderr) is [draft] and draft.contains(" 0.25")
  })
}

test "an event that already has an S before its P reopens too" with scenarios {
  with_editor(["", restore_s], () => {
    write_file("event", event_text.replace("04.800", "01.800"))
    expect run_command(command).stdout.contains("moved +3 s") and shown(2).contains("REFUSED")
  })
}

test "with the report sent to a file, the editor still draws on the terminal" with scenarios {
  with_editor(["draw\n{misplace_s}", "draw\n{restore_s}"], () => {
    tool = start_command(command, has_piped_output: true, has_terminal: true)
    expect tool.wait_for_exit(1m) == 0
    expect tool.terminal_output().words().list() == ["screen", "1", "screen", "2"]
    expect tool.stdout() == run_command(command).stdout
  })
}
