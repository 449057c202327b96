// Events whose picks with a weight are all from one place.
import server/scenarios { CommandResult, run_command, write_file }
import ../main { command, show_event, with_editor }

// Three sensors in one well, with exact picks from 5 km away and 2 km deep.
fn with_borehole(keys: [Str], scene: fn()) {
  with_editor(keys, () => {
    write_file("model", "top_km,vp,vs\n0,6,3.5\n")
    write_file(
      "stations",
      """
        station,channel,latitude,longitude,elevation_m
        W1,HHZ,46.0,7.0,0
        W2,HHZ,46.0,7.0,-750
        W3,HHZ,46.0,7.0,-1500

        """,
    )
    write_file(
      "event",
      """
        W1 HHZ P 2027-01-07T08:15:00.898Z 1
        W1 HHZ S 2027-01-07T08:15:01.539Z 1
        W2 HHZ P 2027-01-07T08:15:00.859Z 1
        W2 HHZ S 2027-01-07T08:15:01.473Z 1
        W3 HHZ P 2027-01-07T08:15:00.837Z 1
        W3 HHZ S 2027-01-07T08:15:01.436Z 1

        """,
    )
    scene()
  })
}

test "a borehole's origin is the best fit, due north of it, and is marked" with scenarios {
  with_borehole([], () => {
    expected = """
      # FIT: origin 2027-01-07T08:14:59.999Z 46.0450 7.0000, depth 2.01 km, rms 0.000 s, gap 360, nearest 5.0 km, bearing unknown #
      # FIT: close with no change to finish #
      # Edit a pick, delete its line to drop it, or add a line. Then save and close.
      # A weight is from 0 (not used) to 1 (full). To cancel, delete every pick.
      #
      # station  channel  phase  time                      weight
      W1         HHZ      P      2027-01-07T08:15:00.898Z  1.000  # FIT: 0.000 s, 5.0 km, az 180 #
      W1         HHZ      S      2027-01-07T08:15:01.539Z  1.000  # FIT: 0.000 s, 5.0 km, az 180 #
      W2         HHZ      P      2027-01-07T08:15:00.859Z  1.000  # FIT: 0.000 s, 5.0 km, az 180 #
      W2         HHZ      S      2027-01-07T08:15:01.473Z  1.000  # FIT: 0.000 s, 5.0 km, az 180 #
      W3         HHZ      P      2027-01-07T08:15:00.837Z  1.000  # FIT: 0.000 s, 5.0 km, az 180 #
      W3         HHZ      S      2027-01-07T08:15:01.436Z  1.000  # FIT: 0.000 s, 5.0 km, az 180 #

      """

    expect run_command("{command} --show") == CommandResult { exit_code: 0, stdout: expected }
  })
}

test "the report has that mark too, with the depth free or held" with scenarios {
  with_borehole(["# station => depth 2\\n# station"], () => {
    expect run_command(command).stdout.lines()[1..3].map(line => line.words().list()[2..].join(" "))
      == [
        "46.0450 7.0000 2.01 0.000 bearing unknown",
        "46.0450 7.0000 2.00 0.000 depth held as asked bearing unknown",
      ]
  })
}

test "a pick with no weight from elsewhere doesn't give a borehole's bearing" with scenarios {
  with_editor([], () => {
    write_file(
      "stations",
      """
        station,channel,latitude,longitude,elevation_m
        B1,HHZ,-38.62,176.1,400
        B2,HHZ,-38.62,176.1,-300
        B3,HHZ,-38.62,176.1,-1000
        B4,HHZ,-38.62,176.1,-1800
        TOP,HHZ,-38.6,176.2,520

        """,
    )
    text = """
      depth 4.5
      B1 HHZ P 2027-01-07T08:15:01.132Z 1.000
      B1 HHZ S 2027-01-07T08:15:01.930Z 0.500
      B2 HHZ P 2027-01-07T08:15:00.997Z 1.000
      B2 HHZ S 2027-01-07T08:15:01.726Z 0.500
      B3 HHZ P 2027-01-07T08:15:00.874Z 1.000
      B3 HHZ S 2027-01-07T08:15:01.516Z 0.500
      B4 HHZ P 2027-01-07T08:15:00.750Z 1.000
      B4 HHZ S 2027-01-07T08:15:01.288Z 0.500
      TOP HHZ P 2027-01-07T08:15:01.752Z 0.000

      """

    expected = """
      # FIT: origin 2027-01-07T08:15:00.002Z -38.5932 176.1000, depth 4.50 km, rms 0.004 s, gap 360, nearest 3.0 km, depth held as asked, bearing unknown #
      # FIT: close with no change to finish #
      # Edit a pick, delete its line to drop it, or add a line. Then save and close.
      # A weight is from 0 (not used) to 1 (full). To cancel, delete every pick.
      #
      depth 4.50
      # station  channel  phase  time                      weight
      B1         HHZ      P      2027-01-07T08:15:01.132Z  1.000  # FIT: +0.006 s, 3.0 km, az 180, worst #
      B1         HHZ      S      2027-01-07T08:15:01.930Z  0.500  # FIT: -0.006 s, 3.0 km, az 180 #
      B2         HHZ      P      2027-01-07T08:15:00.997Z  1.000  # FIT: -0.003 s, 3.0 km, az 180 #
      B2         HHZ      S      2027-01-07T08:15:01.726Z  0.500  # FIT: +0.005 s, 3.0 km, az 180 #
      B3         HHZ      P      2027-01-07T08:15:00.874Z  1.000  # FIT: -0.005 s, 3.0 km, az 180 #
      B3         HHZ      S      2027-01-07T08:15:01.516Z  0.500  # FIT: +0.002 s, 3.0 km, az 180 #
      B4         HHZ      P      2027-01-07T08:15:00.750Z  1.000  # FIT: +0.002 s, 3.0 km, az 180 #
      B4         HHZ      S      2027-01-07T08:15:01.288Z  0.500  # FIT: -0.001 s, 3.0 km, az 180 #
      TOP        HHZ      P      2027-01-07T08:15:01.752Z  0.000  # FIT: -0.202 s, 8.7 km, az 95 #
      # FIT: no S at TOP, 8.7 km, expected 2027-01-07T08:15:03.366Z #

      """

    expect show_event(text) == CommandResult { exit_code: 0, stdout: expected }
  })
}
