// What's sung, or else why it's refused.
fn sung_from(text: Str, number: Int? = none) -> Text {
  page = parse(text, number) catch e { return "{e}" }
  tune.written(page.steps)
}

// The music starts on line 4, in C, with a beat to the unit.
fn sung(music: Str) -> Text { sung_from("X:1\nL:1/4\nK:C\n{music}") }

// Pitch and length
expect sung("C B c b C, C,, c' c'' C' c, C,'") == "C4 B4 C5 B5 C3 C2 C6 C7 C5 C4 C4"
expect sung("^C ^^D _E __B ^b _c") == "C#4 E4 Eb4 A4 C6 B4"
expect sung("^F F f F, f, =F F ^F | F") == "F#4 F#4 F5 F3 F#4 F4 F4 F#4 F4"
expect sung("[K:D] F ^F _F =F F f | F") == "F#4 F#4 E4 F4 F4 F#5 F#4"
expect sung(each("^F\nF", "^F [K:Bb] F")) == "F#4 F#4"
expect sung("A2 A/ A// A3/2 z x3") == "A4:2 A4:0.5 A4:0.25 A4:1.5 r r:3"
expect sung("A,,,, c'''") == "A0 C8"

// Broken rhythms and tuplets
expect sung("A>B A < B") == "A4:1.5 B4:0.5 A4:0.5 B4:1.5"
expect sung("A>>B A<<B") == "A4:1.75 B4:0.25 A4:0.25 B4:1.75"
expect sung("A2>z z>|\nB A>B>c") == "A4:3 r:0.5 r:1.5 B4:0.5 A4:1.5 B4:0.75 C5:0.5"
expect sung("(2AB c (4ABAB c") == "A4:1.5 B4:1.5 C5 A4:0.75 B4:0.75 A4:0.75 B4:0.75 C5"
expect sung("(3 A3>z3 | B3 c") == "A4:3 r B4:2 C5"

// One neck
expect sung("[CEG]2 [GEC] [C/G4]3 [ .C !trill!E ]") == "G4:2 G4 G4:1.5 E4"
expect sung("[^^E_F] | [C,,,,,,C] [^CG] C") == "F#4 C4 G4 C#4"
expect sung("(2[CE][DF] G [CE]>[DF]") == "E4:1.5 F4:1.5 G4 E4:1.5 F4:0.5"
expect sung(`{ag}C {/^f}f {C,,,,,/>d}E (2A{g}B A>{g}B`) == "C4 F5 E4 A4:1.5 B4:1.5 A4:1.5 B4:0.5"
expect sung(`"Am"(A !D.C.!B) "^50% |: é"((2.~HLMOPSTuvcd)`) == "A4 B4 C5:1.5 D5:1.5"
expect sung("^F\\\nF \\ % more\nF") == "F#4 F#4 F#4"

// Repeats
expect sung(each("C |: D :| E", "C ||: D :|| E", "C [|: D :|] E")) == "C4 D4 D4 E4"
expect sung("|: C {each("::", ":|:", ":||:", ":|\n|:", ":|")} D :|") == "C4 C4 D4 D4"
expect sung("C {each("||", "[|", "|]")} D | E :|") == "C4 D4 E4 D4 E4"
expect sung("|: C {each("||", "[|", "|]")} D :|") == "C4 D4 C4 D4"
expect sung("C :: D || E :| F || G :|") == "C4 C4 D4 E4 D4 E4 F4 G4 G4"
expect sung("|: C |: D :| E |: F") == "C4 D4 D4 E4 F4"
expect sung(each("|: C |1 D :|2 E", "C [1 D :| [2 E", "|:C|[1D:|]\n|2E")) == "C4 D4 C4 E4"
expect sung("|: C |1 D :|2 E |: F |1 G :|2 A |]") == "C4 D4 C4 E4 F4 G4 F4 A4"
expect sung("|: A |1 B :|2 C :|") == "A4 B4 A4 C4 C4" and sung("C |1 D |]") == "C4 D4"
expect sung("C\nD:|\nw:| la\nE::F:|") == "C4 D4 C4 D4 E4 E4 F4 F4"

// Each pass has the key, unit length and accidentals of the place where it's written.
expect sung("F [K:G] [L:1/8] F :| F") == "F4 F#4:0.5 F4 F#4:0.5 F#4:0.5"
expect sung("F ^F :| F") == "F4 F#4 F4 F#4 F4"
expect sung("F |1 [K:G] F :|2 F") == "F4 F#4 F4 F#4"

// Ties
expect sung("C-C C- | C2-\nC (C)-\{d}C") == "C4:2 C4:4 C4:2"
expect sung("C-D C-c C-z C z-z C-") == "C4 D4 C4 C5 C4 r C4 r r C4"
expect sung("^C-_D C/10-C/5 (3C/-C/-C/-(3C/-C/-C/") == "C#4:2 C#4:0.3 C#4:2"
expect sung("^F-|F F ^F F-|F-|F F") == "F#4:2 F4 F#4 F#4:3 F4"
expect sung("^F-|=F ^F-|f ^F-|z F") == "F#4 F4 F#4 F5 F#4 r F4"
expect sung("F-|[K:G] F =F-|F F") == "F4 F#4 F4:2 F#4"
expect sung("__d'''-|d'''") == "C8:2"
expect sung("[CG]-[EG] [CG-]G [C-G][CG] ^F-|[DF]") == "G4:2 G4:2 G4 G4 F#4:2"
expect sung(each("[A-A]A", "[AA-]A")) == "A4:2"
expect sung("[DAA-]|[DAA] [^A_B-]|B [AA-c]c|]") == "A4:2 Bb4:2 C5 C5"
expect sung(each("[^A_B]-|B", "[_B^A]-|B", "[^A-_B-]|B", "[^A-_B-]|A")) == "Bb4:2"
expect sung("[^A_B-]|A [^A-_B]|B [^F-A]|F [^FA]-|F") == "Bb4 A4 Bb4 B4 A4 F4 A4 F4"
expect sung("|: F G ^F- :| A") == "F4 G4 F#4:2 G4 F#4 A4"
expect sung("C- |: C ^F- |1 F :|2 F2") == "C4:2 F#4:2 C4 F#4:3"
expect sung("|: C |1 D- :|2 D") == "C4 D4 C4 D4"
expect refuses(each("-C", "C :|-C"), "-", "doesn't have the notes")

// Fields in the music
expect sung("F\nK:G\nL:1/8\nF [K:none][L:1/2]F") == "F4 F#4:0.5 F4:2"
expect sung("K:G clef=bass % low\nF [K:F clef=alto ] B") == "F#4 Bb4"
expect sung("C % D\nw: a b\nM:2/4\nQ:fast\n[Q:0][r:a b] E") == "C4 E4"
expect sung(each("V:alto\nC [V:alto] D", "C\nV:1\nD")) == "C4 D4"

// Music that looks like a field
expect sung("|: C D |\nH:| E F |]") == "C4 D4 C4 D4 E4 F4"
expect sung("|: C [M:C|] D |\nw:| hush now\nE\nH:| F |]\n") == "C4 D4 E4 C4 D4 E4 F4"
expect sung("|: C D |\nZ:| E F |]") == "line 5: Z:| isn't ABC that the hydra can read"
expect sung("|: C D |\nX:| E F |]") == "line 5: X:| isn't ABC that the hydra can read"
expect sung("G A |\nC [M:3/4 D E F |]\n").starts_with("line 5: [M:3/4 D E F |] ")
expect refuses(each("C [r:C|] D", "C [M:C||] D", "C [M:c|] D"), "|]", "may lack its own ]")
expect sung("C [M: C| ] D\n+:| more\nH: | long ago\nE") == "C4 D4 E4"

// The book's own unit length and meter
const two_tunes = "Tunes for bedtime\nL:1/4 % for them all\n\nX:1\nL:1/2\nK:C\nEF|]\n\nL:1/1\n\nX:2\nM:2/4\nK:C\nCD2|]\n"

expect sung_from("{each("", "\u{feff}")}L:1/4\nX:1\nK:C\nCD") == "C4 D4"
expect sung_from(two_tunes, 1) == "E4:2 F4:2" and sung_from(two_tunes, 2) == "C4 D4:2"
expect sung_from("M:2/4\n\nX:1\nK:C\nC4D2|]\n") == "C4 D4:0.5"

// The limits that README.md gives
expect sung(`C "Am D | E "G F|`) == "C4 G4 F4" and sung("AB!cd!ef") == "A4 B4 E5 F5"
expect sung(each("V:1 octave=-1\nC", "%%transpose 2\nC")) == "C4"
expect sung("|: ^F [1 F :| [2 F |]") == "F#4 F#4 F#4 F4"
expect sung("|: C D> |1 E :|2 G |]") == "C4 D4:1.5 E4:0.5 C4 D4:1.5 G4"
expect sung("|: (2C |1 E :|2 G |]") == "C4:1.5 E4:1.5 C4:1.5 G4"

// Refusals
expect sung("C\nD E?F| G") == "line 5: E?F| isn't ABC that the hydra can read"
expect sung("C [K:H]").starts_with("line 4: K:H isn't a key")
expect sung("C\n%\nL:1/0").starts_with("line 6: L:1/0 isn't a unit length")
expect sung(each("[V:1] C\nV:2", "C\n[V:2] D")).starts_with("line 5: V:2 is a second voice")
expect sung(each("", "z | x")) == "the tune has no notes, so the hydra has no heads"

fn refuses(music: Str, offence: Str, reason: Str) -> Bool {
  said = sung(music)
  said.starts_with("line 4: ") and said.contains(offence) and said.contains(reason)
}

test "anything else in the music is refused" {
  text = each("&", "Z4", "y", "$", "`", "é", "^", "^z", "^^^C", "^_C", "2", ",", "[K:D", "]", ":")
  expect refuses("C {text} D", text, "isn't ABC")
}

test "a length or a pitch that can't be sung is refused" {
  length = each("C0", "C/0", "z0", "C//2", "C" + "/".repeat(2000), "C" + "9".repeat(400))
  expect refuses(length, length.first_bytes(9), "needs a length")
  pitch = each("_A,,,,", "^c'''", "C,,,,,,")
  expect refuses("C {pitch}", pitch, "out of reach")
}

test "a rhythm that's unknown or lacks its notes is refused" {
  unknown = each(">>>", "><", "(1", "(5", "(33", "(3:2:3", "(3::")
  expect refuses("A{unknown}BABAB", unknown, "isn't ABC")
  expect refuses(each(">A", "A>|", "A> >B"), ">", "doesn't have the notes")
  expect refuses("(3AB\n|", "(3", "doesn't have the notes")
  expect refuses("(3A(2BAB", "(2", "inside another")
}

test "a chord, a grace note or a mark that's unclosed or holds something else is refused" {
  text = each("[CE", "[]", "[Cz]", "[C|E]", `{ag`, `{a?}`, `}`, `"Am`, "!trill", "!D|E!", `\`)
  expect refuses("C {text} D\nE", text.first_bytes(3), "isn't ABC")
}

test "a repeat with more passes, or a stray second ending, is refused" {
  text = each("|::", "::|", ":::", "|3", "[3", ":|3", "|12", "|1,2", "[1-2", "[|]")
  expect refuses("C {text} D", text, "isn't ABC")
  expect refuses(each("|: C [2 D :|", "C [1 D [2 E"), "[2", "doesn't follow a :|")
}

const scraps: List<Text> = [
  "C",
  "^f2",
  "z",
  " ",
  "|",
  "|]",
  "[|",
  "|:",
  ":|",
  "[1",
  "[EG]",
  "[K:G]",
  "[M:C|]",
  `"Am"`,
]

fn music_of(picks: [u8]) -> Text { picks.map(pick => scraps[pick % scraps.size]).join("") }

// All that's read from the tune, with its title and its tempo, or else why it's refused.
fn outcome(music: Str) -> Text {
  page = parse("X:1\nK:C\n{music}", none) catch e { return "{e}" }
  "{page.title} {page.tempo else 0} {tune.written(page.steps)}"
}

test "a letter and a repeat sign open a line as they'd go on with one" (picks: List<u8>) {
  for letter in "ABCDEFGHIJKLMNOPQRSTUVWXYZabcdefghijklmnopqrstuvwxyz".chars {
    for sign in [":|", "::"] {
      line = "{letter}{sign}{music_of(picks)}"
      mid_line = if letter is 'w' | 'W' | 's' { "" } else { line }
      expect outcome("|: C D |\n{line}\nE") == outcome("|: C D\n| {mid_line}\nE")
    }
  }
}

test "a field that lacks its ] is refused, whatever music follows it" (picks: List<u8>) {
  for field in ["M:3/4", "M:C|", "M:C ", "Q:60", "r:softly", "V:1 ", "K:G", "L:1/8", "+:"] {
    expect sung("C [{field}{music_of(picks)}").starts_with("line 4: [{field.trim()}")
  }
}

// A plain model of keys, accidentals, chords, ties and repeats. It has few pitches, so they meet.
table Place | spelling: Str | white_key: Int | in_g: Int {
  low_f     | "F"           | 65             | 1
  low_g     | "G"           | 67             | 0
  high_f    | "f"           | 77             | 1
}

type Shift = Int where -1 <= it <= 1
type Thirds = Int where 1 <= it <= 4
data Written { place: Place, shift: Shift?, is_tied: Bool }

type Event =
  | note(Written, Thirds)
  | chord(first: Written, others: List<Written>, thirds: Thirds, is_tied: Bool)
  | rest
  | bar
  | key_of_g(Bool)

data Section { body: List<Event>, endings: (List<Event>, List<Event>)? }

fn tie_sign(is_tied: Bool) -> Str {
  if is_tied { "-" } else { "" }
}

fn Written.spelled(self, thirds: Thirds) -> Text {
  sign = if @shift is some(semitones) { ["_", "=", "^"][semitones + 1] } else { "" }
  "{sign}{@place.spelling}{thirds}/3{tie_sign(@is_tied)}"
}

fn spelled(events: [Event]) -> Text {
  var music = ""
  for event in events {
    match event {
      :note(note, thirds) => music.add(note.spelled(thirds))
      :chord(first, others, thirds, is_tied) => {
        notes = ([first] + others).map(note => note.spelled(thirds))
        music.add("[{notes.join("")}]{tie_sign(is_tied)}")
      }
      :rest => music.add("z")
      :bar => music.add(" | ")
      :key_of_g(is_g) => music.add(if is_g { "[K:G]" } else { "[K:C]" })
    }
  }

  music
}

type Player {
  is_in_g: Bool = false,
  ties: List<Written> = [],               // The tied notes at the pitch that was just played.
  played: List<(tune.Pitch?, Int)> = [],  // Lengths are in thirds of a beat.
}

fn Player.pitch(self, note: Written) -> tune.Pitch {
  note.place.white_key + (note.shift else if @is_in_g { note.place.in_g } else { 0 })
}

fn Player.strike(edit self, notes: [Written], thirds: Thirds, edit bar: Map<Place, Shift>) {
  var sounding = List<Written>()
  for note in notes {
    if note.shift is some(semitones) { bar[note.place] = semitones }
    var shift: Shift? = bar.get(note.place)
    for tie in @ties {
      if shift is none and tie.place == note.place { shift = tie.shift }
    }

    sounding.push(Written { ..note, shift })
  }

  pitch = sounding.map(note => @pitch(note)).max() else panic("a chord has a note")
  if @ties.is_empty() or @played[@played.size - 1].0 != pitch { @played.push((pitch, 0)) }
  @played[@played.size - 1].1 += thirds
  @ties = sounding.filter(note => note.is_tied and @pitch(note) == pitch)
}

fn Player.play(edit self, events: [Event]) {
  var bar = Map<Place, Shift>()
  for event in events {
    match event {
      :note(note, thirds) => @strike([note], thirds, edit bar)
      :chord(first, others, thirds, is_tied) => {
        notes = ([first] + others).map(note => Written { ..note, is_tied: note.is_tied or is_tied })
        @strike(notes, thirds, edit bar)
      }
      :rest => {
        @played.push((none, 3))
        @ties.clear()
      }
      :bar => bar.clear()
      :key_of_g(is_g) => @is_in_g = is_g
    }
  }
}

fn Player.steps(self) -> List<tune.Step> {
  @played.map(((pitch, thirds)) => tune.Step { pitch, beats: F64(thirds) / 3.0 })
}

// A unison that's tied over a bar line is too rare in drawn tunes, so all the small ones are tried.
test "any chord of two notes leads into the next bar as the model plays it" {
  shifts: List<Shift?> = [none, -1, 0, 1]
  notes = [Place.low_f, :low_g].flat_map(place => {
    shifts.flat_map(shift => [false, true].map(is_tied => Written { place, shift, is_tied }))
  })

  (is_tied, from_g, into_g) = (each(false, true), each(false, true), each(false, true))
  next = Written { place: each(Place.low_f, :low_g), shift: none, is_tied: false }
  for first in notes {
    for second in notes {
      chord = Event.chord(first, [second], 3, is_tied)
      events: List<Event> = [:key_of_g(from_g), chord, :bar, :key_of_g(into_g), :note(next, 3)]
      var player = Player {}
      player.play(events)
      expect sung(spelled(events)) == tune.written(player.steps())
    }
  }
}

test "a tune is sung as the model plays it, and can be typed back" (sections: List<Section>) {
  var music = "C", player = Player { played: [(60, 3)] }
  for section in sections {
    music.add(" |: {spelled(section.body)}")
    began_in_g = player.is_in_g
    player.play(section.body)
    some((first, second)) = section.endings else continue
    music.add(" |1 {spelled(first)} :|2 {spelled(second)}\n")
    player.play(first)
    left_in_g = replace(edit player.is_in_g, began_in_g)
    player.play(section.body)
    player.is_in_g = left_in_g
    player.play(second)
  }

  expect tune.parse(sung(music)) == player.steps()
}

// A plain model of where a tune's unit length comes from. A bad unit has no beats.
table Line    | text: Str       | beats: F64? {
  quarter     | "L:1/4"         | 1.0
  half        | "L: 1/2 % slow" | 2.0
  bad_unit    | "L:long"        | none
  short_meter | "M:2/4 % brisk" | 0.25
  long_meter  | "M:6/8"         | 0.5
  cut_time    | "M:C|"          | 0.5
  bad_meter   | "M:waltz"       | 0.5
  comment     | "%L:1/1"        | none
  history     | "H:L:1/1"       | none
}

// Adds the lines to the book, and returns them with their numbers.
fn add_lines(edit book: List<Text>, lines: [Line]) -> List<(Line, Int)> {
  var numbered = List<(Line, Int)>()
  for line in lines {
    book.push(line.text)
    numbered.push((line, book.size))
  }

  numbered
}

fn last_field(lines: [(Line, Int)], name: Str) -> (Line, Int)? {
  lines.last_where(((line, _)) => line.text.starts_with(name))
}

test "the unit is from the tune's L:, the book's, the tune's M: or the book's" (
  top: List<Line>,
  tunes: List<(List<Line>, List<Line>)>,
) {
  var book: List<Text> = ["Lullabies", "K:D", "Q:fast", "T:The Book", "V:1", "V:2", ""]
  shared = add_lines(edit book, top)
  var deciding = List<(Line, Int)?>()
  for number, (header, after) in tunes {
    book.push("X:{number}")
    own = add_lines(edit book, header)
    book.append(["K:C", "F", ""])
    _ = add_lines(edit book, after)
    deciding.push(
      own.first_where(((line, _)) => line is :bad_unit)
        else last_field(own, "L:")
        else last_field(shared, "L:")
        else last_field(own, "M:")
        else last_field(shared, "M:")
    )
  }

  for number, found in deciding {
    (line, at) = found else (Line.long_meter, 0)
    expected = if line.beats is some(beats) {
      tune.written([tune.Step { pitch: 65, beats }])
    } else {
      "line {at}: L:long isn't a unit length, like 1/8"
    }

    expect sung_from(book.join("\n"), number) == expected
  }
}

test "any jumble of symbols is either sung or refused" (picks: List<u8>) {
  pieces = "CcFz^=_,'/0123<>()-|:[]\{}!\"\\%KLQVé \n".char_list()
  var music = ""
  for pick in picks { music.push_char(pieces[pick % pieces.size]) }
  expect not sung(music).is_empty()
  _ = parse("X:1\n{each("M", "L", "Q", "K")}:{music}\nK:C\nC", none) catch _ { return }
}
