// Reading the three input files, and refusing a bad one.
import server/scenarios { CommandResult, read_file, run_command, write_file }
import ../main { command, shown, show_event, with_editor, with_example }
import ../samples

test "a bad file or no editor is reported before anything opens" with scenarios {
  (arguments, message) = each(
    ("gone -s stations -m model", "gone: no such file or folder"),
    ("bad -s stations -m model", "bad: line 1: the phase has to be P or S"),
    ("event -s twice -m model", "twice: FEE HHN is listed twice"),
    ("event -s stations -m flat", "flat: there are no layers"),
    ("EDITOR= event -s stations -m model", "set VISUAL or EDITOR to the editor that you use"),
  )

  with_editor([], () => {
    write_file("bad", "ALD HHZ X 2027-01-07T08:15:03.25Z 1\n")
    write_file("twice", "{samples.stations_csv}\nFEE,HHN,0,0,0\n")
    write_file("flat", "top_km,vp,vs\n")
    expect run_command(arguments)
      == CommandResult { exit_code: 2, stderr: "picksheet: {message}\n" }
    expect read_file("shown-1") is none
  })
}

test "a repeated pick, a repeated channel or speeds in m/s are a bad input" with scenarios {
  (file, text, message) = each(
    (
      "event",
      "{samples.example_event}ALD HHZ P 2027-01-07T08:15:02.700Z 0\n",
      "line 14: ALD HHZ P is picked twice",
    ),
    ("stations", "{samples.example_stations}ALD,HHZ,46.31,7.40,1200\n", "ALD HHZ is listed twice"),
    (
      "model",
      "top_km,vp,vs\n0,4800,2800\n3,5900,3400\n",
      "vp: has to be from 0.01 to 20 km/s, on line 2",
    ),
  )

  with_example([], () => {
    write_file(file, text)
    expect run_command("{command} --show")
      == CommandResult { exit_code: 2, stderr: "picksheet: {file}: {message}\n" }
  })
}

test "a station list can be untidy, and can cross the 180th meridian" with scenarios {
  with_example([], () => {
    list = """
      # Taveuni array
      channel, station, sensor, elevation_m, latitude, longitude
      HHZ, TAV, CMG-3T, 320, -16.8, 179.98
      HHZ, depth, CMG-3T, -40, -16.95, -179.88
      HHZ, QAM, CMG-3T, 85, -16.74, 180.22
      HHZ, VUN, CMG-3T, 10, -17.02, 179.81
      HHZ, RAB, CMG-3T, 140, -16.52, -179.97

      """

    text = """
      TAV HHZ P 2027-01-07T20:15:02.229+12:00 1.000
      TAV HHZ S 2027-01-07T20:15:03.908+12:00 0.500
      depth HHZ P 2027-01-07T20:15:03.164+12:00 1.000
      depth HHZ S 2027-01-07T20:15:05.447+12:00 0.500
      QAM HHZ P 2027-01-07T20:15:04.312+12:00 1.000
      QAM HHZ S 2027-01-07T20:15:07.438+12:00 0.500
      VUN HHZ P 2027-01-07T20:15:05.847+12:00 1.000
      VUN HHZ S 2027-01-07T20:15:10.088+12:00 0.500
      RAB HHZ P 2027-01-07T20:15:06.461+12:00 1.000

      """

    expected = """
      # FIT: origin 2027-01-07T08:14:59.990Z -16.8395 -179.9602, depth 9.34 km, rms 0.015 s, gap 86, nearest 7.7 km #
      # FIT: close with no change to finish #
      # Edit a pick, delete its line to drop it, or add a line. Then save and close.
      # A weight is from 0 (not used) to 1 (full). To cancel, delete every pick.
      #
      # station  channel  phase  time                      weight
      TAV        HHZ      P      2027-01-07T08:15:02.229Z  1.000  # FIT: -0.015 s, 7.7 km, az 304 #
      TAV        HHZ      S      2027-01-07T08:15:03.908Z  0.500  # FIT: +0.023 s, 7.7 km, az 304, worst #
      depth      HHZ      P      2027-01-07T08:15:03.164Z  1.000  # FIT: +0.008 s, 14.9 km, az 145 #
      depth      HHZ      S      2027-01-07T08:15:05.447Z  0.500  # FIT: -0.019 s, 14.9 km, az 145 #
      QAM        HHZ      P      2027-01-07T08:15:04.312Z  1.000  # FIT: +0.014 s, 22.1 km, az 60 #
      QAM        HHZ      S      2027-01-07T08:15:07.438Z  0.500  # FIT: -0.007 s, 22.1 km, az 60 #
      VUN        HHZ      P      2027-01-07T08:15:05.847Z  1.000  # FIT: +0.015 s, 31.6 km, az 231 #
      VUN        HHZ      S      2027-01-07T08:15:10.088Z  0.500  # FIT: -0.018 s, 31.6 km, az 231 #
      RAB        HHZ      P      2027-01-07T08:15:06.461Z  1.000  # FIT: -0.012 s, 35.4 km, az 358 #
      # FIT: no S at RAB, 35.4 km, expected 2027-01-07T08:15:11.217Z #

      """

    write_file("stations", list)
    expect show_event(text) == CommandResult { exit_code: 0, stdout: expected }
  })
}
