// Splits a line of music into its symbols.
import scan { Scanner }
import ../tune
import ./fields { Field }
import ./fraction { Fraction }
import ./length
import ./refusal { Problem, Source }

// A written pitch. `natural` is the MIDI number of its letter in its octave.
pub data Tone { letter: u8, natural: Int, accidental: Int?, is_tied: Bool = false }

pub data Bar { ends_repeat: Bool, is_double: Bool, starts_repeat: Bool }

pub type Symbol =
  | note(tones: List<Tone>, multiple: Fraction)  // A rest has no tones.
  | tie
  | broken(before: Fraction, after: Fraction)
  | tuplet(count: Size, scale: Fraction)
  | bar(Bar)
  | first_ending
  | second_ending
  | field(Field)

pub data Token { symbol: Symbol, source: Source }

const ignored = ascii_set(" \t().~HLMOPSTuv")

table semitones(accidental: Str) -> Int? {
  "^^" => 2
  "^"  => 1
  "="  => 0
  "_"  => -1
  "__" => -2
  else => none
}

fn read_tone(edit scanner: Scanner) -> Tone {
  signs = scanner.eat_while(ascii_set("^=_"))
  accidental = semitones(signs)
  if accidental is none and not signs.is_empty() { fail Problem.unknown }
  letter = scanner.peek_byte() else fail Problem.unknown
  above_c = tune.semitones_above_c(letter.lower_ascii()) else fail Problem.unknown
  _ = scanner.next()
  marks = scanner.eat_while(ascii_set(",'"))
  octave = (if letter is 'a'..='g' { 5 } else { 4 }) + marks.count("'") - marks.count(",")
  Tone { letter: letter.upper_ascii(), natural: 12 * (octave + 1) + above_c, accidental }
}

fn read_multiple(edit scanner: Scanner) -> Fraction {
  length.parse_multiple(scanner.eat_while(ascii_set("0123456789/"))) else fail Problem.bad_length
}

// Reads from the opening mark that comes next up to `close`, and returns what's between them.
fn read_enclosed(edit scanner: Scanner, close: Ascii) -> Text {
  _ = scanner.next()
  inside = scanner.eat_until(close)
  if scanner.next() is none { fail Problem.unknown }
  inside
}

// Passes over one blank, slur, quotation or decoration, and says whether there was one.
fn skip_mark(edit scanner: Scanner) -> Bool {
  match scanner.rest.bytes {
    ['(', '0'..='9', ..] => return false
    ['"', ..] => _ = read_enclosed(edit scanner, '"')
    ['!', ..] => {
      // Old books break lines with a lone !, and the notes between two of those mustn't be lost.
      name = read_enclosed(edit scanner, '!')
      if name.find_in(ascii_set(" \t|")) is not none { fail Problem.unknown }
    }
    ['\\'] => _ = scanner.next()
    [byte, ..] if ignored.has(byte) => _ = scanner.next()
    else => return false
  }

  true
}

fn skip_grace_notes(edit scanner: Scanner) -> Bool {
  if not scanner.eat("\{") { return false }
  _ = scanner.eat("/")
  while not scanner.eat("}") {
    if skip_mark(edit scanner) { continue }
    _ = read_tone(edit scanner)
    scanner.skip_while(ascii_set("0123456789/<>-"))
  }

  true
}

fn read_chord(edit scanner: Scanner) -> Symbol {
  _ = scanner.eat("[")
  var tones = List<Tone>(), multiples = List<Fraction>()
  while not scanner.eat("]") {
    if skip_mark(edit scanner) { continue }
    tone = read_tone(edit scanner)
    multiples.push(read_multiple(edit scanner))
    while skip_mark(edit scanner) {}
    tones.push(Tone { ..tone, is_tied: scanner.eat("-") })
  }

  first = multiples.first() else fail Problem.unknown
  :note(tones, first.times(read_multiple(edit scanner)))
}

fn read_note(edit scanner: Scanner) -> Symbol {
  if scanner.eat("z") or scanner.eat("x") { return :note([], read_multiple(edit scanner)) }
  tone = read_tone(edit scanner)
  :note([tone], read_multiple(edit scanner))
}

fn read_field(edit scanner: Scanner, line: Size) -> Symbol {
  text = read_enclosed(edit scanner, ']')
  field = fields.parse(Source { line, text }) else fail Problem.unknown

  // A field that lacks its ] runs on to that of a bar line, a chord or another field.
  is_cut_time = field.name == 'M' and field.value == "C|"
  if text.find_in(ascii_set("|[")) is not none and not is_cut_time { fail Problem.unclosed_field }
  :field(field)
}

fn read_broken_rhythm(edit scanner: Scanner) -> Symbol {
  match scanner.eat_while(ascii_set("<>")) {
    ">" => :broken(Fraction(3, 2), Fraction(1, 2))
    "<" => :broken(Fraction(1, 2), Fraction(3, 2))
    ">>" => :broken(Fraction(7, 4), Fraction(1, 4))
    "<<" => :broken(Fraction(1, 4), Fraction(7, 4))
    else => fail Problem.unknown
  }
}

// The colons of "(3::2" belong to the tuplet, and mustn't be taken for a repeat.
fn read_tuplet(edit scanner: Scanner) -> Symbol {
  _ = scanner.eat("(")
  match scanner.eat_while(ascii_set("0123456789:")) {
    "2" => :tuplet(2, Fraction(3, 2))
    "3" => :tuplet(3, Fraction(2, 3))
    "4" => :tuplet(4, Fraction(3, 4))
    else => fail Problem.unknown
  }
}

fn read_bar(edit scanner: Scanner) -> Symbol {
  ends_repeat = scanner.eat(":")
  start = scanner.offset()
  if not scanner.eat("[|") and not scanner.eat_while("|").is_empty() { _ = scanner.eat("]") }
  strokes = scanner.offset() - start
  starts_repeat = scanner.eat(":")

  // Only "::" needs no stroke. "::|" would ask for a third pass.
  if strokes == 0 and (not starts_repeat or scanner.peek_byte() is some('|' | ':')) {
    fail Problem.unknown
  }

  :bar(Bar { ends_repeat, is_double: strokes > 1, starts_repeat })
}

fn read_ending(edit scanner: Scanner) -> Symbol {
  _ = scanner.eat("[")
  match scanner.eat_while(ascii_set("0123456789,-")) {
    "1" => :first_ending
    "2" => :second_ending
    else => fail Problem.unknown
  }
}

fn read_symbol(edit scanner: Scanner, line: Size) -> Symbol {
  if scanner.eat("-") { return :tie }
  match scanner.rest.bytes {
    ['|' | ':', ..] | ['[', '|', ..] => read_bar(edit scanner)
    ['[', '0'..='9', ..] => read_ending(edit scanner)
    ['0'..='9', ..] if scanner.text_since(0).ends_with("|") => read_ending(edit scanner)
    ['[', _, ':', ..] => read_field(edit scanner, line)
    ['[', ..] => read_chord(edit scanner)
    ['<' | '>', ..] => read_broken_rhythm(edit scanner)
    ['(', ..] => read_tuplet(edit scanner)
    else => read_note(edit scanner)
  }
}

pub fn read_line(line: Source) -> List<Token> {
  var scanner = scan.new(line.text), tokens = List<Token>()
  while not scanner.is_at_end() {
    start = scanner.offset()
    symbol = {
      if skip_mark(edit scanner) or skip_grace_notes(edit scanner) { continue }
      read_symbol(edit scanner, line.line)
    } catch problem {
      // The whole word makes the mistake easier to find.
      word_start = line.text[..start].find_last(' ').map(space => space + 1) else 0
      _ = scanner.eat_until(' ')
      fail Source { line: line.line, text: scanner.text_since(word_start) }.refusal(problem)
    }

    source = Source { line: line.line, text: scanner.text_since(start) }
    tokens.push(Token { symbol, source })
  }

  tokens
}
