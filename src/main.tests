// These tests run the real main on a simulated machine.
import server/scenarios { CommandResult, run_command, write_file }

test "an event is printed as a sheet, and a bad one is an error" with scenarios {
  scenarios.run(main, autostart: false, () => {
    write_file("event", "ALD HHZ P 2027-01-07T08:15:03.25Z 1\n")
    expect run_command("event").stdout == """
      # station  channel  phase  time                      weight
      ALD        HHZ      P      2027-01-07T08:15:03.250Z  1.000

      """

    write_file("event", "ALD HHZ X 2027-01-07T08:15:03.25Z 1\n")
    expect run_command("event") == CommandResult {
      exit_code: 2,
      stderr: "picksheet: event: line 1: the phase has to be P or S\n",
    }
  })
}
