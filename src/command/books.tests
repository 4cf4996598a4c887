// Singing from a book, with --abc and --number.
import server/scenarios { CommandResult, read_file_bytes, run_command, write_file }
import ../main { refusal_of, said_of, with_tool }

test "an ABC tune is sung from a file or from standard input" with scenarios {
  book = "X:1\nT:Sharps\nM:4/4\nL:1/4\nK:D\nF =F F f | F _B, B, c' | z/ A3/2 d2 |]\n"
  with_tool(() => {
    said = said_of(book)
    expect said.has("From the book: Sharps, at 88 beats a minute.")
    expect said.has("The tune: F#4 F4 F4 F#5 F#4 Bb3 Bb3 C#6 r:0.5 A4:1.5 D5:2")
    expect run_command("--abc -", input: book) == CommandResult { stderr: said.join("\n") + "\n" }
  })
}

test "an ABC tune can be typed back to get the same WAV, even if it's slowed" with scenarios {
  (option, tempo) = each(("", 203), ("--tempo 88", 88))
  with_tool(() => {
    said = said_of("X:1\nQ:3/8=135\nK:Eb\nE2/3 z/7 A ^c3", "-s 5 -k rib {option}")
    expect said[0] == "From the book: untitled, at {tempo} beats a minute."
    expect said.any(line => line.contains("hurried")) == (tempo == 203)
    [notes] = said.filter_map(line => line.strip_prefix("The tune: ")) else panic("no tune")
    typed = run_command("{notes} -t {tempo} -s 5 -k rib -o typed.wav")
    expect typed == CommandResult { stderr: said[1..].join("\n") + "\n" }
    expect read_file_bytes("typed.wav") == read_file_bytes("hydra.wav")
  })
}

test "the book's line comes first, and its title may follow some music" with scenarios {
  with_tool(() => {
    expect said_of("X:1\nL:1/4\nK:C\nC\nT:| D\nT: Hush % now\n", "--knit lace")[..2] == [
      "From the book: Hush, at 88 beats a minute.",
      "One pullover in airy lace, one neck, 2 heads.",
    ]
  })
}

test "a book needn't be UTF-8, and its title can't control the terminal" with scenarios {
  with_tool(() => {
    said = said_of(concat([[u8(0xff)], "\nX:1\nT:Sí\tBeag\u{1b}[8m\nK:C\nC %", [u8(0xe9)]]))
    expect said[0] == "From the book: Sí Beag\u{fffd}[8m, at 88 beats a minute."
  })
}

test "a mistake with --abc exits with 2, and saves nothing" with scenarios {
  (command, reason) = each(
    ("--abc book.abc", "hydra: line 3: E?F|"),
    ("--abc book.abc --number 2", "line 4: X:2 begins a tune that has no K:"),
    ("--abc book.abc --number 3", "over six hours"),
    ("--abc book.abc --number 4 --tempo 60", "line 9: Q:fast"),
    ("--abc book.abc --number 5", "no tune that begins with X:5"),
    ("--abc -", "the book has no tune"),
    ("--abc missing.abc", "missing.abc"),
    ("--abc book.abc C", "either --abc or typed notes"),
    ("--number 1", "--number needs --abc"),
  )
  with_tool(() => {
    write_file("book.abc", "X:1\nK:C\nCD E?F|\nX:2\nX:3\nK:C\nC99999\nX:4\nQ:fast\nK:C\nC")
    expect refusal_of(command).contains(reason)
  })
}

test "a book's bad L: is refused, though the tune has its own after its K:" with scenarios {
  with_tool(() => {
    write_file("book.abc", "L:1/4\nL:long\n\nX:1\nK:C\nL:1/4\nC D|]\n")
    expect refusal_of("--abc book.abc").contains("line 2: L:long isn't a unit length")
  })
}

const ornamented = """
  X:1
  M:2/4
  K:Gm
  "Gm"\{ag}G4>!trill!B4 | ([DA^F]4 ~e2<.d2) |\\
  % nearly home
  [G,8G4] |]
  w: hush now, lit-tle heads
  """

test "the tune is shown as it's sung, after repeats, ties and chords" with scenarios {
  (book, notes) = each(
    (
      "X:1\r\nL:1/4\r\nK:C\r\nG, |: C D |1 E2 :|2 G2 || F [K:G] [L:1/8] F :|\r\n",
      "G3 C4 D4 E4:2 C4 D4 G4:2 F4 F#4:0.5 F4 F#4:0.5",
    ),
    (
      "X:1\nM:C\nK:C\nC2 C2 ^F4- | F2 F2 G2-A2 | (3c3d3e3 c/-c3/2 |]\n",
      "C4 C4 F#4:3 F4 G4 A4 C5 D5 E5 C5",
    ),
    (ornamented, "G4:1.5 Bb4:0.5 A4 Eb5:0.25 D5:0.75 G4:2"),
  )
  with_tool(() => { expect said_of(book).has("The tune: {notes}") })
}

const bedtime_book = """
  Tunes for bedtime

  X:1
  T:Broken
  K:C
  CD E?F|

  X:7
  T:The Woolly Jig
  T:Another Name
  R:jig
  M:6/8
  Q:"Gently" 3/8=45
  K:Ador
  A>Bc F2G|]
  """

test "--number picks a tune, whatever is wrong with the others" with scenarios {
  (option, tempo) = each(("", 68), ("--tempo 88", 88))
  with_tool(() => {
    said = said_of(bedtime_book, "--number 7 {option}")
    expect said.has("From the book: The Woolly Jig, at {tempo} beats a minute.")
    expect refusal_of("--abc book.abc") == "hydra: line 6: E?F| isn't ABC that the hydra can read\n"
  })
}

test "slowing and the six-hour limit apply after repeats and ties" with scenarios {
  with_tool(() => {
    said = said_of("X:1\nL:1/8\nQ:1/4=240\nK:C\nC//-C2 \{d}E G2|]\n")
    expect said.has("From the book: untitled, at 240 beats a minute.")
    expect said.has("The hydra won't be hurried, and takes it at 200 beats a minute.")
    expect refusal_of("--abc -", input: "X:1\nL:1/4\nQ:1\nK:C\nC181:|").contains("over six hours")
  })
}
