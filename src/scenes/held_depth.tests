// A depth line, in the event's file or in the sheet.
import server/scenarios { CommandResult, read_file, run_command, write_file }
import ../main {
  add_last, command, files_named_in, mend, review, saved_form, show_event, shown, times_opened,
  with_example,
}
import ../picks
import ../samples

test "an event's depth holds its origin, and goes above the heading" with scenarios {
  with_example([], () => {
    text = "{samples.example_event}depth 4.3  # as the rest of the swarm\n"
    expected = """
      # FIT: origin 2027-01-07T08:15:00.189Z 46.2005 7.4137, depth 4.30 km, rms 0.179 s, gap 79, nearest 11.1 km, depth held as asked #
      # FIT: close with no change to finish #
      # Edit a pick, delete its line to drop it, or add a line. Then save and close.
      # A weight is from 0 (not used) to 1 (full). To cancel, delete every pick.
      #
      depth 4.30
      # station  channel  phase  time                      weight
      ALD        HHZ      P      2027-01-07T08:15:02.651Z  1.000  # FIT: +0.044 s, 11.1 km, az 355 #
      ALD        HHN      S      2027-01-07T08:15:04.574Z  0.500  # FIT: +0.219 s, 11.1 km, az 355 #
      BRK        HHZ      P      2027-01-07T08:15:03.236Z  1.000  # FIT: -0.135 s, 16.1 km, az 98 #
      BRK        HHN      S      2027-01-07T08:15:06.191Z  0.500  # FIT: +0.508 s, 16.1 km, az 98, worst #
      COL        HHZ      P      2027-01-07T08:15:03.738Z  1.000  # FIT: -0.037 s, 17.4 km, az 196 #
      COL        HHN      S      2027-01-07T08:15:06.452Z  0.500  # FIT: +0.078 s, 17.4 km, az 196 #
      DRU        HHZ      P      2027-01-07T08:15:04.708Z  1.000  # FIT: -0.029 s, 24.3 km, az 275 #
      DRU        HHN      S      2027-01-07T08:15:08.145Z  0.500  # FIT: +0.091 s, 24.3 km, az 275 #
      EGG        HHZ      P      2027-01-07T08:15:08.388Z  1.000  # FIT: -0.189 s, 46.7 km, az 34 #
      EGG        HHN      S      2027-01-07T08:15:14.527Z  0.250  # FIT: -0.188 s, 46.7 km, az 34 #
      FEE        HHN      S      2027-01-07T08:15:12.896Z  0.250  # FIT: -0.224 s, 40.8 km, az 133 #
      # FIT: no P at FEE, 40.8 km, expected 2027-01-07T08:15:07.660Z #

      """

    expect show_event(text) == CommandResult { exit_code: 0, stdout: expected }
  })
}

test "a depth that's asked for at the model's top has only its own mark" with scenarios {
  with_example([], () => {
    text = """
      depth 0
      ALD HHZ P 2027-01-07T08:15:02.651Z 1
      BRK HHZ P 2027-01-07T08:15:03.236Z 1
      COL HHZ P 2027-01-07T08:15:03.738Z 1
      DRU HHZ P 2027-01-07T08:15:04.714Z 1

      """

    expected = """
      # FIT: origin 2027-01-07T08:15:00.023Z 46.1951 7.4141, depth 0.00 km, rms 0.179 s, gap 101, nearest 11.7 km, depth held as asked #
      # FIT: close with no change to finish #
      # Edit a pick, delete its line to drop it, or add a line. Then save and close.
      # A weight is from 0 (not used) to 1 (full). To cancel, delete every pick.
      #
      depth 0.00
      # station  channel  phase  time                      weight
      ALD        HHZ      P      2027-01-07T08:15:02.651Z  1.000  # FIT: +0.175 s, 11.7 km, az 355 #
      BRK        HHZ      P      2027-01-07T08:15:03.236Z  1.000  # FIT: -0.119 s, 16.0 km, az 96 #
      COL        HHZ      P      2027-01-07T08:15:03.738Z  1.000  # FIT: +0.173 s, 16.9 km, az 197 #
      DRU        HHZ      P      2027-01-07T08:15:04.714Z  1.000  # FIT: -0.229 s, 24.4 km, az 277, worst #
      # FIT: no S at ALD, 11.7 km, expected 2027-01-07T08:15:04.228Z #
      # FIT: no S at BRK, 16.0 km, expected 2027-01-07T08:15:05.736Z #
      # FIT: no S at COL, 16.9 km, expected 2027-01-07T08:15:06.095Z #
      # FIT: no S at DRU, 24.4 km, expected 2027-01-07T08:15:08.512Z #
      # FIT: no P at FEE, 40.4 km, expected 2027-01-07T08:15:07.781Z #
      # FIT: no S at FEE, 40.4 km, expected 2027-01-07T08:15:13.429Z #
      # FIT: no P at EGG, 47.2 km, expected 2027-01-07T08:15:08.852Z #
      # FIT: no S at EGG, 47.2 km, expected 2027-01-07T08:15:15.292Z #

      """

    expect show_event(text) == CommandResult { exit_code: 0, stdout: expected }
  })
}

test "a depth can be above sea level, if the model's top is" with scenarios {
  with_example([], () => {
    text = """
      ALD HHZ P 2027-01-07T08:15:02.651Z 1
      ALD HHN S 2027-01-07T08:15:04.574Z 0.5
        depth   -0.25
      BRK HHZ P 2027-01-07T08:15:03.236Z 1
      COL HHZ P 2027-01-07T08:15:03.738Z 1
      DRU HHZ P 2027-01-07T08:15:04.708Z 1

      """

    expected = """
      # FIT: origin 2027-01-07T08:15:00.041Z 46.1915 7.4136, depth -0.25 km, rms 0.202 s, gap 103, nearest 12.1 km, depth held as asked #
      # FIT: close with no change to finish #
      # Edit a pick, delete its line to drop it, or add a line. Then save and close.
      # A weight is from 0 (not used) to 1 (full). To cancel, delete every pick.
      #
      depth -0.25
      # station  channel  phase  time                      weight
      ALD        HHZ      P      2027-01-07T08:15:02.651Z  1.000  # FIT: +0.081 s, 12.1 km, az 355 #
      ALD        HHN      S      2027-01-07T08:15:04.574Z  0.500  # FIT: +0.198 s, 12.1 km, az 355 #
      BRK        HHZ      P      2027-01-07T08:15:03.236Z  1.000  # FIT: -0.137 s, 16.0 km, az 95 #
      COL        HHZ      P      2027-01-07T08:15:03.738Z  1.000  # FIT: +0.242 s, 16.5 km, az 197 #
      DRU        HHZ      P      2027-01-07T08:15:04.708Z  1.000  # FIT: -0.285 s, 24.4 km, az 278, worst #
      # FIT: no S at BRK, 16.0 km, expected 2027-01-07T08:15:05.753Z #
      # FIT: no S at COL, 16.5 km, expected 2027-01-07T08:15:05.964Z #
      # FIT: no S at DRU, 24.4 km, expected 2027-01-07T08:15:08.583Z #
      # FIT: no P at FEE, 40.2 km, expected 2027-01-07T08:15:07.790Z #
      # FIT: no S at FEE, 40.2 km, expected 2027-01-07T08:15:13.429Z #
      # FIT: no P at EGG, 47.5 km, expected 2027-01-07T08:15:08.961Z #
      # FIT: no S at EGG, 47.5 km, expected 2027-01-07T08:15:15.465Z #

      """

    expect show_event(text, "-2.5") == CommandResult { exit_code: 0, stdout: expected }
  })
}

test "with a depth, three arrivals are still too few" with scenarios {
  with_example([], () => {
    text = """
      depth 800
      ALD HHZ P 2027-01-07T08:15:02.651Z 1
      BRK HHZ P 2027-01-07T08:15:03.236Z 1
      COL HHZ P 2027-01-07T08:15:03.738Z 1

      """

    expected = """
      # FIT: too few picks to locate #
      # Edit a pick, delete its line to drop it, or add a line. Then save and close.
      # A weight is from 0 (not used) to 1 (full). To cancel, delete every pick.
      #
      depth 800.00
      # station  channel  phase  time                      weight
      ALD        HHZ      P      2027-01-07T08:15:02.651Z  1.000
      BRK        HHZ      P      2027-01-07T08:15:03.236Z  1.000
      COL        HHZ      P      2027-01-07T08:15:03.738Z  1.000

      """

    expect show_event(text) == CommandResult { exit_code: 0, stdout: expected }
  })
}

test "a bad or second depth in the event's file is a bad input" with scenarios {
  range = picks.Malformed.depth.message
  (first, last, message) = each(
    ("", "depth -0.01", "{range}"),
    ("", "depth 800.01", "{range}"),
    ("depth 5.001\n", "", "line 1: {range}"),
    ("depth 5\n", "depth 5", "line 15: the depth is given twice"),
  )

  with_example([], () => {
    write_file("event", "{first}{samples.example_event}{last}\n")
    expect run_command(each("{command} --show", "{command}", "{review}"))
      == CommandResult { exit_code: 2, stderr: "picksheet: event: {message}\n" }
    expect times_opened() == 0
  })
}

test "the sheet's depth holds the new origin alone, and is saved in --out" with scenarios {
  with_example(["{mend}\n{add_last("depth 5")}"], () => {
    outcome = run_command("{command} --out fixed.picks")
    expect outcome.exit_code == 0 and outcome.stdout.lines().size == 16
    expect outcome.stdout.starts_with("""
      origin  time                      latitude  longitude  depth km  rms s
      old     2027-01-07T08:14:59.948Z   46.2013     7.4135      8.72  0.121
      new     2027-01-07T08:15:00.129Z   46.1995     7.4201      5.00  0.075  depth held as asked

      """)
    expect read_file("fixed.picks") is some(saved) and saved.starts_with("depth 5.00\n# station")

    // Left alone, the saved depth holds both origins.
    again = run_command("fixed.picks -s stations -m model").stdout.lines().map(line => Text(line))
    expect again[2] == outcome.stdout.lines()[2] and again[1].replace("old", "new") == again[2]
    expect again[5..].all(line => line.ends_with(" 0.000"))
  })
}

test "a depth that's out of range reopens the sheet, and is in the draft" with scenarios {
  with_example([add_last("depth 800.01")], () => {
    outcome = run_command("{command} --out fixed.picks")
    expect times_opened() == 2
    expect shown(2) == "{shown(1)}depth 800.01  # REFUSED: {picks.Malformed.depth.message} #\n"
    expect outcome.exit_code == 1 and outcome.stdout == "" and read_file("fixed.picks") is none
    expect files_named_in(outcome.stderr) == [shown(2)]
  })
}

test "deleting the event's depth line frees the new origin" with scenarios {
  with_example(["depth 4.30\\n => "], () => {
    write_file("event", "depth 4.3\n{samples.example_event}")
    lines = run_command("{each(command, review)} --out fixed.picks").stdout.lines()
    expect lines[1].ends_with(" 4.30  0.179  depth held as asked")
    expect lines[2] == "new     2027-01-07T08:14:59.948Z   46.2013     7.4135      8.72  0.121"
    expect read_file("fixed.picks") == saved_form(samples.example_event)
  })
}

test "a review reopens for a new depth alone, and not for a new spelling of it" with scenarios {
  keys = ["# station => depth 5 # swarm\\n# station", "depth 5 # => depth 4.3 #", "4.3 # => 4.30 #"]
  with_example(keys, () => {
    outcome = run_command(review)
    expect outcome.exit_code == 0 and times_opened() == 3
    expect shown(2).contains(", depth 5.00 km, ") and shown(2).contains("\ndepth 5 # swarm\n")
    expect shown(3).contains("depth held as asked #\n# FIT: moved 0.7 km")
    expect outcome.stdout.lines()[2].ends_with(" 4.30  0.179  depth held as asked")
  })
}
