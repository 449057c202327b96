// How comments fare over whole sheets is tested in sheet.tests and notes.tests.
test "lines that were joined lose each of our comments, and nothing else" {
  joined = "one  {refusal("first")} two  {refusal("second")} three"
  expect without_ours(joined, :single) == some("one  # two  # three")
}
