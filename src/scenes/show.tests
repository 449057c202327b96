// The sheet that --show prints.
import server/scenarios { read_file, run_command }
import ../main { command, event_text, shown, with_editor }
import ../picks

test "--show prints the sheet with its notes, and needs no editor" with scenarios {
  with_editor([], () => {
    outcome = run_command("{each("", "EDITOR= ")}{command} --show")
    expect outcome.exit_code == 0 and outcome.stderr == "" and read_file("shown-1") is none
    expect outcome.stdout.starts_with("# FIT: origin ")
    expect picks.read_event(outcome.stdout) == picks.read_event(event_text)
  })
}

test "--show with an option for editing is a bad input" with scenarios {
  with_editor([], () => {
    outcome = run_command("{command} --show {each("--out fixed.picks", "--review")}")
    expect outcome.exit_code == 2 and outcome.stdout == "" and outcome.stderr.contains("--out")
    expect read_file("fixed.picks") is none and read_file("shown-1") is none
  })
}
