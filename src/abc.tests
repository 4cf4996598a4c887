// Examples of ABC's rules, each under its heading, with what the rule refuses. A new example goes
// here. Tests on drawn input go in abc/:
//   music_model.tests  for drawn tunes, against a plain model of how they're played
//   unit_model.tests   for drawn books, against a plain model of the unit length
//   jumbles.tests      for rules that hold whatever the music is
// The rest, such as key.tests, each try one module by itself.

// All that's read from a tune. If it's refused, `said` is the reason, and otherwise it's the notes.
pub data Outcome { said: Text, title: Text? = none, tempo: Tempo? = none }

pub fn outcome(text: Str, number: Int? = none) -> Outcome {
  page = parse(text, number) catch e { return Outcome { said: "{e}" } }
  Outcome { said: tune.written(page.steps), title: page.title, tempo: page.tempo }
}

pub fn sung_from(text: Str, number: Int? = none) -> Text { outcome(text, number).said }

// The music starts on line 4, in C, with a beat to the unit.
pub fn sung(music: Str) -> Text { sung_from("X:1\nL:1/4\nK:C\n{music}") }

fn refuses(music: Str, offence: Str, reason: Str) -> Bool {
  said = sung(music)
  said.starts_with("line 4: ") and said.contains(offence) and said.contains(reason)
}

// Pitch and length
expect sung("C B c b C, C,, c' c'' C' c, C,'") == "C4 B4 C5 B5 C3 C2 C6 C7 C5 C4 C4"
expect sung("^C ^^D _E __B ^b _c") == "C#4 E4 Eb4 A4 C6 B4"
expect sung("^F F f F, f, =F F ^F | F") == "F#4 F#4 F5 F3 F#4 F4 F4 F#4 F4"
expect sung("[K:D] F ^F _F =F F f | F") == "F#4 F#4 E4 F4 F4 F#5 F#4"
expect sung(each("^F\nF", "^F [K:Bb] F")) == "F#4 F#4"
expect sung("A2 A/ A// A3/2 z x3") == "A4:2 A4:0.5 A4:0.25 A4:1.5 r r:3"
expect sung("A,,,, c'''") == "A0 C8"
expect sung(each("", "z | x")) == "the tune has no notes, so the hydra has no heads"

test "a length or a pitch that can't be sung is refused" {
  length = each("C0", "C/0", "z0", "C//2", "C" + "/".repeat(2000), "C" + "9".repeat(400))
  expect refuses(length, length.first_bytes(9), "needs a length")
  pitch = each("_A,,,,", "^c'''", "C,,,,,,")
  expect refuses("C {pitch}", pitch, "out of reach")
}

// Broken rhythms and tuplets
expect sung("A>B A < B") == "A4:1.5 B4:0.5 A4:0.5 B4:1.5"
expect sung("A>>B A<<B") == "A4:1.75 B4:0.25 A4:0.25 B4:1.75"
expect sung("A2>z z>|\nB A>B>c") == "A4:3 r:0.5 r:1.5 B4:0.5 A4:1.5 B4:0.75 C5:0.5"
expect sung("(2AB c (4ABAB c") == "A4:1.5 B4:1.5 C5 A4:0.75 B4:0.75 A4:0.75 B4:0.75 C5"
expect sung("(3 A3>z3 | B3 c") == "A4:3 r B4:2 C5"

test "a rhythm that's unknown or lacks its notes is refused" {
  unknown = each(">>>", "><", "(1", "(5", "(33", "(3:2:3", "(3::")
  expect refuses("A{unknown}BABAB", unknown, "isn't ABC")
  expect refuses(each(">A", "A>|", "A> >B"), ">", "doesn't have the notes")
  expect refuses("(3AB\n|", "(3", "doesn't have the notes")
  expect refuses("(3A(2BAB", "(2", "inside another")
}

// Chords, grace notes and marks
expect sung("[CEG]2 [GEC] [C/G4]3 [ .C !trill!E ]") == "G4:2 G4 G4:1.5 E4"
expect sung("[^^E_F] | [C,,,,,,C] [^CG] C") == "F#4 C4 G4 C#4"
expect sung("(2[CE][DF] G [CE]>[DF]") == "E4:1.5 F4:1.5 G4 E4:1.5 F4:0.5"
expect sung(`{ag}C {/^f}f {C,,,,,/>d}E (2A{g}B A>{g}B`) == "C4 F5 E4 A4:1.5 B4:1.5 A4:1.5 B4:0.5"
expect sung(`"Am"(A !D.C.!B) "^50% |: é"((2.~HLMOPSTuvcd)`) == "A4 B4 C5:1.5 D5:1.5"
expect sung("^F\\\nF \\ % more\nF") == "F#4 F#4 F#4"

test "a chord, a grace note or a mark that's unclosed or holds something else is refused" {
  text = each("[CE", "[]", "[Cz]", "[C|E]", `{ag`, `{a?}`, `}`, `"Am`, "!trill", "!D|E!", `\`)
  expect refuses("C {text} D\nE", text.first_bytes(3), "isn't ABC")
}

// Repeats
expect sung(each("C |: D :| E", "C ||: D :|| E", "C [|: D :|] E")) == "C4 D4 D4 E4"
expect sung("|: C {each("::", ":|:", ":||:", ":|\n|:", ":|")} D :|") == "C4 C4 D4 D4"
expect sung("C {each("||", "[|", "|]")} D | E :|") == "C4 D4 E4 D4 E4"
expect sung("|: C {each("||", "[|", "|]")} D :|") == "C4 D4 C4 D4"
expect sung("C :: D || E :| F || G :|") == "C4 C4 D4 E4 D4 E4 F4 G4 G4"
expect sung("|: C |: D :| E |: F") == "C4 D4 D4 E4 F4"
expect sung(each("|: C |1 D :|2 E", "C [1 D :| [2 E", "|:C|[1D:|]\n|2E")) == "C4 D4 C4 E4"
expect sung("|: C |1 D :|2 E |: F |1 G :|2 A |]") == "C4 D4 C4 E4 F4 G4 F4 A4"
expect sung("|: A |1 B :|2 C :|") == "A4 B4 A4 C4 C4" and sung("C |1 D |]") == "C4 D4"
expect sung("C\nD:|\nw:| la\nE::F:|") == "C4 D4 C4 D4 E4 E4 F4 F4"

// Each pass has the key, unit length and accidentals of the place where it's written.
expect sung("F [K:G] [L:1/8] F :| F") == "F4 F#4:0.5 F4 F#4:0.5 F#4:0.5"
expect sung("F ^F :| F") == "F4 F#4 F4 F#4 F4"
expect sung("F |1 [K:G] F :|2 F") == "F4 F#4 F4 F#4"

test "a repeat with more passes, or a stray second ending, is refused" {
  text = each("|::", "::|", ":::", "|3", "[3", ":|3", "|12", "|1,2", "[1-2", "[|]")
  expect refuses("C {text} D", text, "isn't ABC")
  expect refuses(each("|: C [2 D :|", "C [1 D [2 E"), "[2", "doesn't follow a :|")
}

// Ties
expect sung("C-C C- | C2-\nC (C)-\{d}C") == "C4:2 C4:4 C4:2"
expect sung("C-D C-c C-z C z-z C-") == "C4 D4 C4 C5 C4 r C4 r r C4"
expect sung("^C-_D C/10-C/5 (3C/-C/-C/-(3C/-C/-C/") == "C#4:2 C#4:0.3 C#4:2"
expect sung("^F-|F F ^F F-|F-|F F") == "F#4:2 F4 F#4 F#4:3 F4"
expect sung("^F-|=F ^F-|f ^F-|z F") == "F#4 F4 F#4 F5 F#4 r F4"
expect sung("F-|[K:G] F =F-|F F") == "F4 F#4 F4:2 F#4"
expect sung("__d'''-|d'''") == "C8:2"
expect sung("[CG]-[EG] [CG-]G [C-G][CG] ^F-|[DF]") == "G4:2 G4:2 G4 G4 F#4:2"
expect sung(each("[A-A]A", "[AA-]A")) == "A4:2"
expect sung("[DAA-]|[DAA] [^A_B-]|B [AA-c]c|]") == "A4:2 Bb4:2 C5 C5"
expect sung(each("[^A_B]-|B", "[_B^A]-|B", "[^A-_B-]|B", "[^A-_B-]|A")) == "Bb4:2"
expect sung("[^A_B-]|A [^A-_B]|B [^F-A]|F [^FA]-|F") == "Bb4 A4 Bb4 B4 A4 F4 A4 F4"
expect sung("|: F G ^F- :| A") == "F4 G4 F#4:2 G4 F#4 A4"
expect sung("C- |: C ^F- |1 F :|2 F2") == "C4:2 F#4:2 C4 F#4:3"
expect sung("|: C |1 D- :|2 D") == "C4 D4 C4 D4"
expect refuses(each("-C", "C :|-C"), "-", "doesn't have the notes")

// Fields in the music
expect sung("F\nK:G\nL:1/8\nF [K:none][L:1/2]F") == "F4 F#4:0.5 F4:2"
expect sung("K:G clef=bass % low\nF [K:F clef=alto ] B") == "F#4 Bb4"
expect sung("C % D\nw: a b\nM:2/4\nQ:fast\n[Q:0][r:a b] E") == "C4 E4"
expect sung(each("V:alto\nC [V:alto] D", "C\nV:1\nD")) == "C4 D4"
expect sung("C [K:H]").starts_with("line 4: K:H isn't a key")
expect sung("C\n%\nL:1/0").starts_with("line 6: L:1/0 isn't a unit length")
expect sung(each("[V:1] C\nV:2", "C\n[V:2] D")).starts_with("line 5: V:2 is a second voice")

// Music that looks like a field
expect sung("|: C D |\nH:| E F |]") == "C4 D4 C4 D4 E4 F4"
expect sung("|: C [M:C|] D |\nw:| hush now\nE\nH:| F |]\n") == "C4 D4 E4 C4 D4 E4 F4"
expect sung("|: C D |\nZ:| E F |]") == "line 5: Z:| isn't ABC that the hydra can read"
expect sung("|: C D |\nX:| E F |]") == "line 5: X:| isn't ABC that the hydra can read"
expect sung("G A |\nC [M:3/4 D E F |]\n").starts_with("line 5: [M:3/4 D E F |] ")
expect refuses(each("C [r:C|] D", "C [M:C||] D", "C [M:c|] D"), "|]", "may lack its own ]")
expect sung("C [M: C| ] D\n+:| more\nH: | long ago\nE") == "C4 D4 E4"

// The book's own unit length and meter
const two_tunes = "Tunes for bedtime\nL:1/4 % for them all\n\nX:1\nL:1/2\nK:C\nEF|]\n\nL:1/1\n\nX:2\nM:2/4\nK:C\nCD2|]\n"

expect sung_from("{each("", "\u{feff}")}L:1/4\nX:1\nK:C\nCD") == "C4 D4"
expect sung_from(two_tunes, 1) == "E4:2 F4:2" and sung_from(two_tunes, 2) == "C4 D4:2"
expect sung_from("M:2/4\n\nX:1\nK:C\nC4D2|]\n") == "C4 D4:0.5"

// Anything else in the music
expect sung("C\nD E?F| G") == "line 5: E?F| isn't ABC that the hydra can read"

test "anything else in the music is refused" {
  text = each("&", "Z4", "y", "$", "`", "é", "^", "^z", "^^^C", "^_C", "2", ",", "[K:D", "]", ":")
  expect refuses("C {text} D", text, "isn't ABC")
}

// The limits that README.md gives
expect sung(`C "Am D | E "G F|`) == "C4 G4 F4" and sung("AB!cd!ef") == "A4 B4 E5 F5"
expect sung(each("V:1 octave=-1\nC", "%%transpose 2\nC")) == "C4"
expect sung("|: ^F [1 F :| [2 F |]") == "F#4 F#4 F#4 F4"
expect sung("|: C D> |1 E :|2 G |]") == "C4 D4:1.5 E4:0.5 C4 D4:1.5 G4"
expect sung("|: (2C |1 E :|2 G |]") == "C4:1.5 E4:1.5 C4:1.5 G4"
