import ./samples { event, network, pick }

// The sample event, with BRK's S picked 0.6 s late.
fn mispicked() -> List<Pick> {
  var picks = event()
  picks[3].time += 600ms
  picks
}

test "mending a late S takes every residual to 0" {
  comparison = compare(network(), mispicked(), event())
  expect comparison.rows.all(row => row.new_residual == some(0))
  expect comparison.rows[3].history == :kept(mispicked()[3])
  expect comparison.rows[3].change() is some(change) and -0.6 < change < -0.3
}

test "picks that are only put in another order don't change" {
  comparison = compare(network(), mispicked(), mispicked().reversed())
  expect comparison.old_origin == comparison.new_origin
  expect comparison.rows.size == 12 and comparison.rows.all(row => row.change() == some(0))
}

test "an added pick has no old residual, and a dropped one no new" {
  rows = compare(network(), event()[1..], event()[..11]).rows
  expect rows.size == 12
  expect rows[0] == Row { pick: event()[0], history: :added, old_residual: none, new_residual: 0 }
  expect rows[11]
    == Row { pick: event()[11], history: :dropped, old_residual: 0, new_residual: none }
  expect rows[0].change() is none and rows[11].change() is none
}

test "an old pick on an unlisted channel is left out of the old origin" {
  comparison = compare(network(), event() + [pick("ALD", "BHZ", :p, 9000)], event())
  expect comparison.old_origin == comparison.new_origin
  expect comparison.rows[12].history == :dropped and comparison.rows[12].old_residual is none
}

test "an event with too few picks has no old origin" {
  comparison = compare(network(), event()[..3], event())
  expect comparison.old_origin is none and comparison.rows.all(row => row.old_residual is none)
}
