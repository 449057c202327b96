// Reading the three input files, and refusing a bad one.
import server/scenarios { CommandResult, read_file, run_command, write_file }
import ../main { shown, with_editor }
import ../samples

test "a bad file or no editor is reported before anything opens" with scenarios {
  (arguments, message) = each(
    ("gone -s stations -m model", "gone: no such file or folder"),
    ("bad -s stations -m model", "bad: line 1: the phase has to be P or S"),
    ("event -s twice -m model", "twice: FEE HHN is listed twice"),
    ("event -s stations -m flat", "flat: there are no layers"),
    ("EDITOR= event -s stations -m model", "set VISUAL or EDITOR to the editor that you use"),
  )

  with_editor([], () => {
    write_file("bad", "ALD HHZ X 2027-01-07T08:15:03.25Z 1\n")
    write_file("twice", "{samples.stations_csv}\nFEE,HHN,0,0,0\n")
    write_file("flat", "top_km,vp,vs\n")
    expect run_command(arguments)
      == CommandResult { exit_code: 2, stderr: "picksheet: {message}\n" }
    expect read_file("shown-1") is none
  })
}
