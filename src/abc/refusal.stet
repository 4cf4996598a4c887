// Why an ABC tune can't be sung, and where.
import system

// Some text from the file, whose lines are counted from 1.
pub data Source { line: Size, text: Text }

pub table Problem | message: LogLine {
  no_key          | "begins a tune that has no K: field"
  before_key      | "comes before the K: field, which has to end the header"
  bad_key         | "isn't a key of up to seven sharps or flats, like Bb, F#m, Ador or none"
  bad_unit        | "isn't a unit length, like 1/8"
  bad_tempo       | "isn't a tempo of at least 1 beat a minute, like 100 or 3/8=60"
  second_voice    | "is a second voice, and the pullover has only one neck"
  unknown         | "isn't ABC that the hydra can read"
  unclosed_field  | "is a field with a | or a [ in it, so it may lack its own ]"
  bad_length      | "needs a length above zero, like A2, A/ or A3/2"
  lacks_notes     | "doesn't have the notes that it needs"
  nested_tuplet   | "begins a tuplet inside another"
  stray_ending    | "is a second ending that doesn't follow a :|"
  out_of_range    | "is out of reach: the heads sing from A0 to C8"
}

pub data Refusal { source: Source, problem: Problem }

pub Refusal is Shown {
  fn text(self) -> LogLine {
    // Quoting would escape the quotes and backslashes that ABC is full of.
    "line {@source.line}: {system.unquoted_line(@source.text)} {@problem.message}"
  }
}

pub fn Source.refusal(self, problem: Problem) -> Refusal { Refusal { source: self, problem } }
