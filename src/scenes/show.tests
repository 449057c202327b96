// The sheet that --show prints.
import server/scenarios { CommandResult, read_file, run_command }
import ../main { command, event_text, shown, show_event, with_editor, with_example }
import ../picks

test "--show prints the sheet with its notes, and needs no editor" with scenarios {
  with_editor([], () => {
    outcome = run_command("{each("", "EDITOR= ")}{command} --show")
    expect outcome.exit_code == 0 and outcome.stderr == "" and read_file("shown-1") is none
    expect outcome.stdout.starts_with("# FIT: origin ")
    expect picks.read_event(outcome.stdout) == picks.read_event(event_text)
  })
}

test "--show with an option for editing is a bad input" with scenarios {
  with_editor([], () => {
    outcome = run_command("{command} --show {each("--out fixed.picks", "--review")}")
    expect outcome.exit_code == 2 and outcome.stdout == "" and outcome.stderr.contains("--out")
    expect read_file("fixed.picks") is none and read_file("shown-1") is none
  })
}

test "an origin that's far from every station is marked as doubtful" with scenarios {
  with_example([], () => {
    text = """
      depth 10
      ALD HHZ P 2027-01-07T08:15:33.795Z 1.000
      ALD HHN S 2027-01-07T08:15:58.709Z 0.500
      BRK HHZ P 2027-01-07T08:15:32.461Z 1.000
      BRK HHN S 2027-01-07T08:15:56.366Z 0.500
      COL HHZ P 2027-01-07T08:15:30.419Z 1.000
      COL HHN S 2027-01-07T08:15:52.844Z 0.500
      DRU HHZ P 2027-01-07T08:15:32.348Z 1.000
      DRU HHN S 2027-01-07T08:15:56.122Z 0.500
      EGG HHZ P 2027-01-07T08:15:37.831Z 1.000
      EGG HHN S 2027-01-07T08:16:05.654Z 0.250
      FEE HHN S 2027-01-07T08:15:52.137Z 0.250

      """

    expected = """
      # FIT: origin 2027-01-07T08:15:00.004Z 44.2996 7.0034, depth 10.00 km, rms 0.020 s, gap 343, nearest 193.8 km, depth held as asked, doubtful: 194 km from the nearest station #
      # FIT: close with no change to finish #
      # Edit a pick, delete its line to drop it, or add a line. Then save and close.
      # A weight is from 0 (not used) to 1 (full). To cancel, delete every pick.
      #
      depth 10.00
      # station  channel  phase  time                      weight
      ALD        HHZ      P      2027-01-07T08:15:33.795Z  1.000  # FIT: -0.013 s, 224.5 km, az 8 #
      ALD        HHN      S      2027-01-07T08:15:58.709Z  0.500  # FIT: +0.010 s, 224.5 km, az 8 #
      BRK        HHZ      P      2027-01-07T08:15:32.461Z  1.000  # FIT: -0.009 s, 214.5 km, az 13 #
      BRK        HHN      S      2027-01-07T08:15:56.366Z  0.500  # FIT: -0.010 s, 214.5 km, az 13 #
      COL        HHZ      P      2027-01-07T08:15:30.419Z  1.000  # FIT: -0.033 s, 196.4 km, az 8, worst #
      COL        HHN      S      2027-01-07T08:15:52.844Z  0.500  # FIT: -0.012 s, 196.4 km, az 8 #
      DRU        HHZ      P      2027-01-07T08:15:32.348Z  1.000  # FIT: +0.025 s, 213.6 km, az 2 #
      DRU        HHN      S      2027-01-07T08:15:56.122Z  0.500  # FIT: +0.001 s, 213.6 km, az 2 #
      EGG        HHZ      P      2027-01-07T08:15:37.831Z  1.000  # FIT: +0.029 s, 256.8 km, az 13 #
      EGG        HHN      S      2027-01-07T08:16:05.654Z  0.250  # FIT: +0.007 s, 256.8 km, az 13 #
      FEE        HHN      S      2027-01-07T08:15:52.137Z  0.250  # FIT: +0.017 s, 193.8 km, az 19 #

      """

    expect show_event(text) == CommandResult { exit_code: 0, stdout: expected }
  })
}

test "--show locates an event that has an S before its P, and refuses nothing" with scenarios {
  with_example([], () => {
    text = """
      ALD HHZ P 2027-01-07T08:15:02.669Z 1.000
      ALD HHN S 2027-01-07T08:15:02.469Z 0.000
      BRK HHZ P 2027-01-07T08:15:03.223Z 1.000
      BRK HHN S 2027-01-07T08:15:05.599Z 0.500
      COL HHZ P 2027-01-07T08:15:03.718Z 1.000
      COL HHN S 2027-01-07T08:15:06.451Z 0.500
      DRU HHZ P 2027-01-07T08:15:04.712Z 1.000
      DRU HHN S 2027-01-07T08:15:08.128Z 0.500
      EGG HHZ P 2027-01-07T08:15:08.362Z 1.000
      EGG HHN S 2027-01-07T08:15:14.531Z 0.250
      FEE HHN S 2027-01-07T08:15:12.916Z 0.250

      """

    expected = """
      # FIT: origin 2027-01-07T08:14:59.975Z 46.1997 7.4200, depth 7.82 km, rms 0.013 s, gap 77, nearest 11.3 km #
      # FIT: close with no change to finish #
      # Edit a pick, delete its line to drop it, or add a line. Then save and close.
      # A weight is from 0 (not used) to 1 (full). To cancel, delete every pick.
      #
      # station  channel  phase  time                      weight
      ALD        HHZ      P      2027-01-07T08:15:02.669Z  1.000  # FIT: +0.009 s, 11.3 km, az 352 #
      ALD        HHN      S      2027-01-07T08:15:02.469Z  0.000  # FIT: -2.140 s, 11.3 km, az 352 #
      BRK        HHZ      P      2027-01-07T08:15:03.223Z  1.000  # FIT: -0.007 s, 15.6 km, az 98 #
      BRK        HHN      S      2027-01-07T08:15:05.599Z  0.500  # FIT: -0.001 s, 15.6 km, az 98 #
      COL        HHZ      P      2027-01-07T08:15:03.718Z  1.000  # FIT: -0.009 s, 17.5 km, az 198 #
      COL        HHN      S      2027-01-07T08:15:06.451Z  0.500  # FIT: -0.002 s, 17.5 km, az 198 #
      DRU        HHZ      P      2027-01-07T08:15:04.712Z  1.000  # FIT: +0.016 s, 24.8 km, az 275 #
      DRU        HHN      S      2027-01-07T08:15:08.128Z  0.500  # FIT: -0.015 s, 24.8 km, az 275 #
      EGG        HHZ      P      2027-01-07T08:15:08.362Z  1.000  # FIT: -0.012 s, 46.5 km, az 33 #
      EGG        HHN      S      2027-01-07T08:15:14.531Z  0.250  # FIT: +0.010 s, 46.5 km, az 33 #
      FEE        HHN      S      2027-01-07T08:15:12.916Z  0.250  # FIT: +0.040 s, 40.4 km, az 133, worst #
      # FIT: no P at FEE, 40.4 km, expected 2027-01-07T08:15:07.429Z #

      """

    expect show_event(text) == CommandResult { exit_code: 0, stdout: expected }
  })
}
