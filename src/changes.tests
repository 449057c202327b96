import ./samples { event, network, pick }

// The sample event, with BRK's S picked 0.6 s late.
fn mispicked() -> List<Pick> {
  var picks = event()
  picks[3].time += 600ms
  picks
}

fn compare_picks(before: [Pick], after: [Pick]) -> Comparison {
  compare(network(), Event { picks: before }, Event { picks: after })
}

test "mending a late S takes every residual to 0" {
  comparison = compare_picks(mispicked(), event())
  expect comparison.rows.all(row => row.new_residual == some(0))
  expect comparison.rows[3].history == :kept(mispicked()[3])
  expect comparison.rows[3].change() is some(change) and -0.6 < change < -0.3
}

test "picks that are only put in another order don't change" {
  comparison = compare_picks(mispicked(), mispicked().reversed())
  expect comparison.old_origin == comparison.new_origin
  expect comparison.rows.size == 12 and comparison.rows.all(row => row.change() == some(0))
}

test "an added pick has no old residual, and a dropped one no new" {
  rows = compare_picks(event()[1..], event()[..11]).rows
  expect rows.size == 12
  expect rows[0] == Row { pick: event()[0], history: :added, old_residual: none, new_residual: 0 }
  expect rows[11]
    == Row { pick: event()[11], history: :dropped, old_residual: 0, new_residual: none }
  expect rows[0].change() is none and rows[11].change() is none
}

test "an old pick on an unlisted channel is left out of the old origin" {
  comparison = compare_picks(event() + [pick("ALD", "BHZ", :p, 9000)], event())
  expect comparison.old_origin == comparison.new_origin
  expect comparison.rows[12].history == :dropped and comparison.rows[12].old_residual is none
}

test "an event with too few picks has no old origin" {
  comparison = compare_picks(event()[..3], event())
  expect comparison.old_origin is none and comparison.rows.all(row => row.old_residual is none)
}

test "the event's depth holds the old origin, and the sheet's holds the new one" {
  depths: [picks.HeldKm?; 3] = [none, 5, 12.25]
  (before, after) = (each(depths), each(depths))
  comparison = compare(
    network(),
    Event { picks: event(), depth: before },
    Event { picks: event(), depth: after },
  )
  old_origin = comparison.old_origin else panic("there are enough picks")
  for (origin, depth) in [(old_origin, before), (comparison.new_origin, after)] {
    expect origin.is_held == (depth is not none)
    expect origin.depth_km.round_to(2) == F64(depth else 7.5)
  }

  expect comparison.rows.size == 12
  expect comparison.rows.all(row => row.change() == some(0)) == (before == after)
}
