// Splits a line of music into its symbols.
import scan { Scanner }
import ../tune
import ./fields { Field }
import ./fraction { Fraction }
import ./length
import ./refusal { Problem, Source }

// A written pitch. `natural` is the MIDI number of its letter in its octave.
pub data Tone { letter: u8, natural: Int, accidental: Int? }

pub type Symbol =
  | note(tones: List<Tone>, multiple: Fraction)  // A rest has no tones.
  | bar
  | field(Field)

pub data Token { symbol: Symbol, source: Source }

const blanks = ascii_set(" \t")

table semitones(accidental: Str) -> Int? {
  "^^" => 2
  "^"  => 1
  "="  => 0
  "_"  => -1
  "__" => -2
  else => none
}

fn read_tone(edit scanner: Scanner) -> Tone {
  signs = scanner.eat_while(ascii_set("^=_"))
  accidental = semitones(signs)
  if accidental is none and not signs.is_empty() { fail Problem.unknown }
  letter = scanner.peek_byte() else fail Problem.unknown
  above_c = tune.semitones_above_c(letter.lower_ascii()) else fail Problem.unknown
  _ = scanner.next()
  marks = scanner.eat_while(ascii_set(",'"))
  octave = (if letter is 'a'..='g' { 5 } else { 4 }) + marks.count("'") - marks.count(",")
  Tone { letter: letter.upper_ascii(), natural: 12 * (octave + 1) + above_c, accidental }
}

fn read_multiple(edit scanner: Scanner) -> Fraction {
  length.parse_multiple(scanner.eat_while(ascii_set("0123456789/"))) else fail Problem.bad_length
}

// Reads a field in brackets, if one comes next.
fn read_field(edit scanner: Scanner, line: Size) -> Field? {
  ['[', name, ':', ..] = scanner.rest.bytes else return none
  if not name.is_letter() { return none }
  text = scanner.eat_until(']')[1..]
  if not scanner.eat("]") { fail Problem.unknown }
  fields.parse(Source { line, text })
}

fn read_symbol(edit scanner: Scanner, line: Size) -> Symbol {
  if read_field(edit scanner, line) is some(field) { return :field(field) }
  if scanner.eat("|") { return :bar }
  if scanner.eat("z") or scanner.eat("x") { return :note([], read_multiple(edit scanner)) }
  tone = read_tone(edit scanner)
  :note([tone], read_multiple(edit scanner))
}

// Passes over one thing that isn't sung, and says whether there was one.
fn skip_unsung(edit scanner: Scanner) -> Bool { not scanner.eat_while(blanks).is_empty() }

pub fn read_line(line: Source) -> List<Token> {
  if fields.parse(line) is some(field) { return [Token { symbol: :field(field), source: line }] }
  var scanner = scan.new(line.text), tokens = List<Token>()
  while not scanner.is_at_end() {
    start = scanner.offset()
    symbol = {
      if skip_unsung(edit scanner) { continue }
      read_symbol(edit scanner, line.line)
    } catch problem {
      // The rest of the word helps to find the mistake.
      _ = scanner.eat_until_one_of(blanks)
      fail Source { line: line.line, text: scanner.text_since(start) }.refusal(problem)
    }

    source = Source { line: line.line, text: scanner.text_since(start) }
    tokens.push(Token { symbol, source })
  }

  tokens
}
