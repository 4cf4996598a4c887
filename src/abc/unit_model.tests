// A plain model of where a tune's unit length comes from.
import ../abc { sung_from }
import ../tune

// A bad unit has no beats.
table Line    | text: Str       | beats: F64? {
  quarter     | "L:1/4"         | 1.0
  half        | "L: 1/2 % slow" | 2.0
  bad_unit    | "L:long"        | none
  short_meter | "M:2/4 % brisk" | 0.25
  long_meter  | "M:6/8"         | 0.5
  cut_time    | "M:C|"          | 0.5
  bad_meter   | "M:waltz"       | 0.5
  comment     | "%L:1/1"        | none
  history     | "H:L:1/1"       | none
}

// Adds the lines to the book, and returns them with their numbers.
fn add_lines(edit book: List<Text>, lines: [Line]) -> List<(Line, Int)> {
  var numbered = List<(Line, Int)>()
  for line in lines {
    book.push(line.text)
    numbered.push((line, book.size))
  }

  numbered
}

fn last_field(lines: [(Line, Int)], name: Str) -> (Line, Int)? {
  lines.last_where(((line, _)) => line.text.starts_with(name))
}

test "the unit is from the tune's L:, the book's, the tune's M: or the book's" (
  top: List<Line>,
  tunes: List<(List<Line>, List<Line>)>,
) {
  var book: List<Text> = ["Lullabies", "K:D", "Q:fast", "T:The Book", "V:1", "V:2", ""]
  shared = add_lines(edit book, top)
  var deciding = List<(Line, Int)?>()
  for number, (header, after) in tunes {
    book.push("X:{number}")
    own = add_lines(edit book, header)
    book.append(["K:C", "F", ""])
    _ = add_lines(edit book, after)
    deciding.push(
      own.first_where(((line, _)) => line is :bad_unit)
        else last_field(own, "L:")
        else last_field(shared, "L:")
        else last_field(own, "M:")
        else last_field(shared, "M:")
    )
  }

  for number, found in deciding {
    (line, at) = found else (Line.long_meter, 0)
    expected = if line.beats is some(beats) {
      tune.written([tune.Step { pitch: 65, beats }])
    } else {
      "line {at}: L:long isn't a unit length, like 1/8"
    }

    expect sung_from(book.join("\n"), number) == expected
  }
}
