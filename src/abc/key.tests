expect parse(each("none", "C", "Am", "A minor", "Cmaj", "Ddor", "G MIX", "Gmixo")) == 0
expect parse("Bb") == -2 and parse("F#m") == 3 and parse("Bbm") == -5 and parse("Bm") == 2
expect parse(each("Ador", "D Mixolydian")) == 1
expect parse(each("C#", "A#m", "B#loc")) == 7 and parse(each("Cb", "Abm", "Fblyd")) == -7

expect parse(each("G#", "Fb", "Dbm", "C#lyd")) is none
expect parse(each("", "H", "HP", "g", "C##", "Dmi", "Dmixture", "é", "Cé")) is none
expect parse(each("D ^g", "none at all")) is none

test "a clef after a key is ignored" {
  (name, sharps) = each(("G", 1), ("Bb", -2), ("F#m", 3), ("D Mixolydian", 1), ("none", 0))
  expect parse("{name}{each(" ", "\t", "  ")}clef={each("treble", "alto", "tenor", "bass")}")
    == sharps
}

test "anything else after a key is refused, and so is a clef with no key" {
  extra =
    each("clef=", "clef=perc", "clef=treble-8", "clef=alto1", "clef=Bass", "clef = bass", "bass")
  expect parse("G {extra}") is none
  expect parse(each("G clef=bass clef=bass", "G clef=bass octave=1", "D ^g clef=bass")) is none
  expect parse(each("clef=bass", "clef=bass G", "Gclef=bass", "G clef=bass minor")) is none
}

test "every key's letters make its mode's scale" {
  (mode, first_step) = each(
    ("", 0),
    ("ion", 0),
    ("dor", 1),
    ("phr", 2),
    ("lyd", 3),
    ("mix", 4),
    ("m", 5),
    ("aeo", 5),
    ("loc", 6),
  )
  (sign, raised) = each(("", 0), ("#", 1), ("b", -1))
  tonic = each(0..7)
  letters = "CDEFGAB"
  white_keys = [0, 2, 4, 5, 7, 9, 11, 12, 14, 16, 17, 19, 21]

  // A mode has the steps of the white keys, from its own first one.
  needed = List.filled_by(7, degree => {
    above_tonic = white_keys[first_step + degree] - white_keys[first_step]
    white_keys[tonic] + raised + above_tonic - white_keys[tonic + degree]
  })

  parsed = parse("{Char(letters[tonic])}{sign}{mode}")
  expect (parsed is none) == needed.any(semitones => semitones.abs() > 1)
  signature = parsed else return
  expect List.filled_by(7, degree => shift(signature, letters[(tonic + degree) % 7])) == needed
}
