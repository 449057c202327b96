// The tool's own comments in a sheet: how they're written, and how they're cleared again.
import ./picks

// A comment of ours runs from one of these to the next #, so that it can be cleared without taking
// what the analyst typed after it.
pub const refusal_marker = "# REFUSED:"
pub const note_marker = "# FIT:"

pub fn refusal(reason: Str) -> Text { "{refusal_marker} {reason} #" }

pub fn note(remark: Str) -> Text { "{note_marker} {remark} #" }

// Only a review has notes. In a single edit, what looks like one is the analyst's own comment.
pub type Mode = single | review

// The sheet's lines, less our own comments.
pub fn typed_lines(text: Str, mode: Mode) -> List<Text> {
  claim result == picks.split_lines(text).filter_map(line => without_ours(line, mode))
  claim every line in result { not line.has('\n') }

  picks.split_lines(text).filter_map(line => without_ours(line, mode))
}

spec fn is_ours_at(line: [u8], at: Int, mode: Mode) -> Bool {
  appears_at(line, refusal_marker, at) or (mode == :review and appears_at(line, note_marker, at))
}

spec fn first_of_ours(line: [u8], mode: Mode) -> Int? {
  claim match result {
    some(start) => is_ours_at(line, start, mode)
      and every at in 0..start { not is_ours_at(line, at, mode) }
    none => every at in 0..line.size { not is_ours_at(line, at, mode) }
  }

  range_list(0, line.size).find_where(at => is_ours_at(line, at, mode))
}

spec fn is_white(text: [u8]) -> Bool {
  every code in utf8_chars(text) { is_blank_char(code) }
}

// The line, less the comment that begins at `start`. What was typed after the next # stays, as a
// comment. If that's nothing, the two spaces that we put before ours go too.
spec fn without_comment_at(line: [u8], start: Int) -> [u8] {
  require 0 <= start < line.size
  claim result.size < line.size

  before = line[..start]
  if line[start + 1..].cut('#').1 is some(typed) and not is_white(typed) {
    before + "#" + typed
  } else {
    before.strip_suffix("  ") else before
  }
}

// What's left of a line once each of our comments is taken out, from left to right.
spec fn cleared(line: [u8], mode: Mode) -> [u8] {
  decreases line.size

  // However many there are, the pick before the first # is never touched.
  spec typed = line.cut('#').0
  claim result.cut('#').0 == typed or result + "  " == typed

  start = first_of_ours(line, mode) else return line
  cleared(without_comment_at(line, start), mode)
}

// It's none if our comments were all that the line had.
fn without_ours(line: Str, mode: Mode) -> Text? {
  claim (result is none)
    == (first_of_ours(line, mode) is not none and is_white(cleared(line, mode)))
  claim if result is some(kept) {
    kept.bytes == cleared(line, mode) and first_of_ours(kept, mode) is none
  }

  claim if result is some(kept) and not line.has('\n') { not kept.has('\n') }

  if find_ours(line, mode) is none { return Text(line) }

  // Lines that were joined can have several.
  var kept = Text(line)
  while find_ours(kept, mode) is some(start) {
    invariant cleared(kept, mode) == cleared(line, mode)

    kept = cut_comment(kept, start)
  }

  if kept.is_blank() { none } else { kept }
}

fn find_ours(line: Str, mode: Mode) -> Int? {
  claim result == first_of_ours(line, mode)

  refusal_at = line.bytes.find_bytes(refusal_marker)
  if mode == :single { return refusal_at }

  note_at = line.bytes.find_bytes(note_marker) else return refusal_at
  min(note_at, refusal_at else note_at)
}

fn cut_comment(line: Str, start: Size) -> Text {
  require line.get(start) == '#'
  claim result.bytes == without_comment_at(line, start)
  claim if not line.has('\n') { not result.has('\n') }

  (before, rest) = (line[..start], line[start + 1..])
  if rest.cut('#') is (_, some(typed)) and not typed.is_blank() { return "{before}#{typed}" }
  before.trim_suffix("  ")
}
