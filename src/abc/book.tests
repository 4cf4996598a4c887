import ./refusal { Refusal }

// The header's lines and then the body's, each with its number. The body's fields are in brackets.
fn found(book: Str, number: Int?) -> Text {
  entry = find(book, number)
  header = entry.header.map(field => "{field.source.line} {field.source.text}")
  body = entry.body.map(line => match line {
    :field(field) => "{field.source.line} [{field.source.text}]"
    :music(music) => "{music.line} {music.text}"
  })

  "{header.join(";")} / {body.join(";")}"
}

const bedtime =
  "L:1/2\nX:3\nK:C\nA\nX: 07 % seven\nK:C\nB\n% not blank\nC\n \t\nwords\nX:7\nK:C\nD\nX:9\nK:C\nE"

expect found(bedtime, each(none, 3)) == "2 X:3;3 K:C / 4 A"
expect found(bedtime.replace("\n", each("\n", "\r\n")), 7) == "5 X: 07;6 K:C / 7 B;9 C"
expect found(bedtime, 9) == "15 X:9;16 K:C / 17 E"
expect found("\u{feff}X:\nK:C\nA\n", none) == "1 X:;2 K:C / 3 A"
expect found("X:1\nK:C\nX:|\nX:2", none) == "1 X:1;2 K:C / 3 X:|"
expect found("X:1\n% not blank\nT:|\nK:D\nT:|\nK:F", none) == "1 X:1;3 T:|;4 K:D / 5 T:|;6 [K:F]"

// A tune can end before its header does.
expect found("X:1\n{each("X:|", "X:2", "", " \t")}\nK:C", none) fails Refusal {
  source: Source { line: 1, .. },
  problem: :no_key,
}

expect found(bedtime, 1) fails MissingTune { number: some(1) }
expect found(each("", "K:C\nCDE", "% X:1"), none) fails MissingTune { number: none }

expect without_comment(`A "50% wool" B % a "comment"`) == `A "50% wool" B`
expect without_comment(`T:A 12" sleeve % long`) == `T:A 12" sleeve`
