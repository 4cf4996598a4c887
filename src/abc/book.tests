fn found(book: Str, number: Int?) -> Text {
  find(book, number).lines.map(source => "{source.line} {source.text}").join(";")
}

const bedtime = "L:1/2\nX:3\nA\nX: 07 % seven\nB\n% not blank\nC\n \t\nwords\nX:7\nD\nX:9\nE"

expect found(bedtime, each(none, 3)) == "2 X:3;3 A"
expect found(bedtime.replace("\n", each("\n", "\r\n")), 7) == "4 X: 07;5 B;6 ;7 C"
expect found(bedtime, 9) == "12 X:9;13 E"
expect found("\u{feff}X:\nA\n", none) == "1 X:;2 A"
expect found("X:1\nK:C\nX:|\nX:2", none) == "1 X:1;2 K:C;3 X:|"
expect found("X:1\nX:|\nK:C", none) == "1 X:1"
expect found(bedtime, 1) fails MissingTune { number: some(1) }
expect found(each("", "K:C\nCDE", "% X:1"), none) fails MissingTune { number: none }

expect without_comment(`A "50% wool" B % a "comment"`) == `A "50% wool" B`
expect without_comment(`T:A 12" sleeve % long`) == `T:A 12" sleeve`
