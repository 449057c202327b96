// The rounds of --review, and what ends them.
import server/scenarios { CommandResult, read_file, run_command, write_file }
import ../main {
  command, event_text, files_named_in, mend, repair, review, shown, slip, times_opened, undo,
  with_editor, with_example,
}
import ../samples

test "a review reopens with the new fit, and ends when nothing changes" with scenarios {
  with_example([mend; 3], () => {
    outcome = run_command(review)
    expect times_opened() == 2 and shown(1) == samples.example_sheet
    expect shown(2).starts_with("""
      # FIT: origin 2027-01-07T08:15:00.000Z 46.2000 7.4200, depth 7.50 km, rms 0.000 s, gap 77, nearest 11.2 km #
      # FIT: moved 1.3 km, rms was 0.121 s #
      # FIT: close with no change to finish #
      # Edit a pick
      """)
    expect not shown(2).contains("worst")
    expect shown(2).ends_with("no P at FEE, 40.5 km, expected 2027-01-07T08:15:07.451Z #\n")
    expect outcome.exit_code == 0 and outcome == run_command(command)
  })
}

test "a mended sheet reopens, and is compared with the last origin that was shown" with scenarios {
  with_example([mend, slip, repair], () => {
    expect run_command(review).exit_code == 0 and times_opened() == 4
    expect shown(4) == shown(2).replace("1.3 km, rms was 0.121", "0.0 km, rms was 0.000")
  })
}

test "a new order, comment or spelling is no change to the picks" with scenarios {
  line = "EGG HHZ P 2027-01-07T09:15:08.388+01:00 1"
  keys = each(
    "worst => fine",
    "az 98 # => az 98 # mine",
    "EGG        HHZ => # \nALD        HHZ => {line}\\nALD HHZ",
  )
  with_example([keys], () => {
    outcome = run_command(review)
    expect outcome.exit_code == 0 and times_opened() == 1
    expect outcome.stdout.lines()[5].starts_with(if keys.contains(line) { "EGG" } else { "ALD" })
  })
}

test "a review that begins with no origin has none to compare with" with scenarios {
  with_editor(["0.000 => 1.000"], () => {
    write_file("event", event_text.replace("00Z 1", "00Z 0"))
    expect run_command(review).stdout.contains("too few picks to locate") and times_opened() == 2
    expect shown(1).starts_with("# FIT: too few picks to locate #\n# Edit")
    expect shown(2).lines()[1] == "# FIT: close with no change to finish #"
  })
}

test "an event that breaks a rule can't be finished as it is" with scenarios {
  with_editor([], () => {
    (from, to) = each(("04.800", "01.800"), ("EGG HHZ", "EGG BHZ"))
    write_file("event", event_text.replace(from, to))
    outcome = run_command(review)
    expect outcome.exit_code == 1 and outcome.stdout == "" and times_opened() == 2
    expect shown(1).starts_with("# FIT: origin") and shown(2).count("REFUSED") == 1
  })
}

// Each of these is one round's keys, and does nothing if the sheet doesn't have what it looks for.
table Move | keys: Str {
  mend     | mend
  undo     | undo
  slip     | slip
  repair   | repair
  reweight | "0.250 => 0.000"
  drop     | "\\nDRU => \\n# DRU"
  add      | "# FIT: no P at FEE => FEE HHZ P 2027-01-07T08:15:07.4Z 1 # FIT:"
  annotate | "03.738Z => 03.758Z\naz 275 # => az 275 # noisy"
  hold     | "# station => depth 5\\n# station"
  deepen   | "depth 5\\n => depth 12.5\\n"
  free     | "\\ndepth => \\n# depth"
}

// Edits the event straight to this sheet, without --review, and saves the picks in `direct`.
fn edit_straight_to(text: Str) -> CommandResult {
  write_file("keys-{times_opened() + 1}", "paste")
  write_file("clipboard", text)
  run_command("{command} --out direct")
}

// Up to two moves a round, so that a round seldom changes nothing.
test "after any rounds, the notes, the report and --out are those of one edit" (
  rounds: [[Move; 2]; 4],
) with scenarios {
  set_time_limit(120s)
  keys = rounds.map(moves => moves.map(move => move.keys).join("\n")) + [Text(repair)]
  with_example(keys.map(round => round[..]), () => {
    outcome = run_command("{review} --out reviewed")
    last = shown(times_opened())
    if last.contains("REFUSED") {
      expect outcome.exit_code == 1 and outcome.stdout == "" and read_file("reviewed") is none
      expect files_named_in(outcome.stderr) == [last]
      return
    }

    expect outcome.exit_code == 0 and outcome == edit_straight_to(last)
    expect read_file("reviewed") == read_file("direct")

    // The report's new origin and residuals are the ones in the last sheet.
    report = outcome.stdout.lines().map(line => line.words().list())
    [_, time, north, east, depth, rms, ..] = report[2] else panic("it's the new origin")
    expect last.starts_with("# FIT: origin {time} {north} {east}, depth {depth} km, rms {rms} s")
    typed = last.lines().filter(line => not line.starts_with("#"))
    held = typed.first_where(line => line.starts_with("depth "))
    expect outcome.stdout.contains("held as asked") == (held is not none)
    if held is some(line) {
      expect line.trim_prefix("depth ").to_float() == depth.to_float()
    }

    for at, line in typed.filter(line => not line.starts_with("depth ")) {
      expect line.contains("# FIT: {report[5 + at][6]} s,")
    }
  })
}
