// A line ends with LF, CR LF or a CR alone, in the event's file and in a sheet.
import server/scenarios { CommandResult, run_command }
import ../main {
  command, files_named_in, mend, mend_and_slip, mended_event, repair, review, show_event, shown,
  times_opened, with_example,
}
import ../picks
import ../samples

test "a CR alone ends a line in the event's file" with scenarios {
  with_example([], () => {
    text = each(
      samples.example_event.replace("\n", "\r"),
      samples.example_event
        .replace("\nCOL HHZ", "  # late?\rCOL HHZ")
        .replace("\nEGG HHZ", "\r\nEGG HHZ"),
    )

    expect show_event(text) == CommandResult { exit_code: 0, stdout: samples.example_sheet }
  })
}

test "a CR alone counts in line numbers" with scenarios {
  with_example([], () => {
    expect show_event("# one\r\n# two\rALD HHZ P 2027-01-07T08:15:02.651Z 1\rALD HHN S 0.5\n")
      == CommandResult {
        exit_code: 2,
        stderr: "picksheet: event: line 4: {picks.Malformed.columns.message}\n",
      }
  })
}

test "a review's edit that's saved with CR endings reopens, and is in the draft" with scenarios {
  with_example([mend, "04.574 => 04.600\n\\n => \\r", "exit 1"], () => {
    outcome = run_command(review)
    expect outcome.exit_code == 1 and files_named_in(outcome.stderr) == [shown(3)]
    expect picks.read_event(shown(3)) == picks.read_event(mended_event.replace("04.574", "04.600"))
  })
}

test "a sheet that's mended and saved with CR endings is relocated" with scenarios {
  with_example([mend_and_slip, "{repair}\n\\n => \\r"], () => {
    (arguments, rounds) = each((command, 2), (review, 3))
    outcome = run_command(arguments)
    expect outcome.exit_code == 0 and times_opened() == rounds
    expect outcome.stdout.lines()[2]
      == "new     2027-01-07T08:15:00.000Z   46.2000     7.4200      7.50  0.000"
  })
}
