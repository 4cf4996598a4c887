// Drawn jumbles of symbols, for rules that hold whatever the music is.
import ../abc { outcome, sung }

const scraps: List<Text> = [
  "C",
  "^f2",
  "z",
  " ",
  "|",
  "|]",
  "[|",
  "|:",
  ":|",
  "[1",
  "[EG]",
  "[K:G]",
  "[M:C|]",
  `"Am"`,
]

fn music_of(picks: [u8], pieces: [Text] = scraps) -> Text {
  picks.map(pick => pieces[pick % pieces.size]).join("")
}

test "a letter and a repeat sign open a line as they'd go on with one" (picks: List<u8>) {
  for letter in "ABCDEFGHIJKLMNOPQRSTUVWXYZabcdefghijklmnopqrstuvwxyz".chars {
    for sign in [":|", "::"] {
      line = "{letter}{sign}{music_of(picks)}"
      mid_line = if letter is 'w' | 'W' | 's' { "" } else { line }
      expect outcome("X:1\nK:C\n|: C D |\n{line}\nE")
        == outcome("X:1\nK:C\n|: C D\n| {mid_line}\nE")
    }
  }
}

test "a field that lacks its ] is refused, whatever music follows it" (picks: List<u8>) {
  for field in ["M:3/4", "M:C|", "M:C ", "Q:60", "r:softly", "V:1 ", "K:G", "L:1/8", "+:"] {
    expect sung("C [{field}{music_of(picks)}").starts_with("line 4: [{field.trim()}")
  }
}

test "any jumble of symbols is either sung or refused" (picks: List<u8>) {
  symbols = "CcFz^=_,'/0123<>()-|:[]\{}!\"\\%KLQVé \n".char_list().map(symbol => "{symbol}")
  music = music_of(picks, symbols)
  expect not sung(music).is_empty()
  _ = abc.parse("X:1\n{each("M", "L", "Q", "K")}:{music}\nK:C\nC", none) catch _ { return }
}
