// A sheet as a list of the analyst's lines, which can be written back with a comment on any.
import ./comments { Mode }
import ./picks { Event, Line, Pick }

// A line as it was typed, less our own comments, and what it reads as.
pub data SheetLine { text: Text, content: Line }

pub fn read(text: Str, mode: Mode) -> List<SheetLine> {
  spec typed = comments.typed_lines(text, mode)
  claim result.size == typed.size
  claim every at, line in result {
    line.text == typed[at]
      and line.content == picks.read_line(typed[at])
      and not line.text.has('\n')
  }

  comments.typed_lines(text, mode)
    .map(line => SheetLine { text: line, content: picks.read_line(line) })
}

pub fn event_in(lines: [SheetLine]) -> Event {
  claim result.picks == picks_in(lines)
  claim match result.depth {
    some(km) => any line in lines { line.content == :depth(km) }
    none => every line in lines { line.content is not :depth(_) }
  }

  depths = lines.filter_map(line => if line.content is :depth(km) { km } else { none })
  Event { picks: picks_in(lines), depth: depths.first() }
}

pub fn picks_in(lines: [SheetLine]) -> List<Pick> {
  claim result.map(pick => Line.pick(pick))
    == lines.map(line => line.content).filter(content => content is :pick(_))

  lines.filter_map(line => if line.content is :pick(pick) { pick } else { none })
}

// Each line's text, followed by the comment that there is for its position, if any.
pub fn annotated(lines: [SheetLine], comment_at: fn(Size) -> Text?) -> List<Text> {
  List.filled_by(lines.size, at => match comment_at(at) {
    some(comment) => "{lines[at].text}  {comment}"
    none => lines[at].text
  })
}

pub fn join(lines: [Text]) -> Text {
  claim if lines.size > 0 and every line in lines { not line.has('\n') } {
    result.bytes.parts('\n') == lines.map(line => line.bytes) + [""]
  }

  lines.join("\n") + "\n"
}
