expect parse("C4 a F#3:2 r:1/2 Bb:1.5") == [
  Step { pitch: 60, beats: 1.0 },
  Step { pitch: 69, beats: 1.0 },
  Step { pitch: 54, beats: 2.0 },
  Step { pitch: none, beats: 0.5 },
  Step { pitch: 70, beats: 1.5 },
]

expect written(parse(" c,d | e\n")) == "C4 D4 E4"
expect written(parse("b bb Db C# Cb4 B#3 A0 C8")) == "B4 Bb4 C#4 C#4 B3 C4 A0 C8"
expect hertz(69) == 440.0 and hertz(57) == 220.0 and hertz(60).is_near(261.626, 0.001)

expect parse(each("", " | ", "r r:2")) fails :no_notes
expect parse(each("H", "C##", "C44", "C-1", ":2", "é", "Cé")) fails :not_a_note(_)
expect parse(each("Ab0", "C#8", "G9")) fails :out_of_range(_)

expect parse(
  each("C:", "C:0", "C:-1", "C:1/0", "C:-1/-1", "C:x", "C:nan", "C:inf", "C:1e999")
) fails :bad_length(_)

test "a written tune reads back the same" (first: Pitch, rest: List<Step>) {
  steps = [Step { pitch: first, beats: 1.0 }] + rest
  expect parse(written(steps)) == steps
}

test "any text is either read or refused" (text: Text) {
  _ = parse(text) catch _ { return }
}
