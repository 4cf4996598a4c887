// These tests run the real main on a simulated machine.
import server/scenarios { CommandResult, read_file_bytes, run_command, write_file }
import ./listening { amplitude, loudness }

fn with_tool(scene: fn()) { scenarios.run(main, autostart: false, scene) }

test "a tune may be one argument or several" with scenarios {
  with_tool(() => {
    expect run_command("c e g:2").stderr.contains("C4 E4 G4:2")
    expect run_command("'c e g:2'") == run_command("c e g:2")
  })
}

test "a mistake in the tune is named" with scenarios {
  with_tool(() => {
    expect run_command("C C9") == CommandResult {
      exit_code: 2,
      stderr: "hydra: no head can reach C9: they sing from A0 to C8\n",
    }
  })
}

test "the heads are introduced, from low to high" with scenarios {
  with_tool(() => {
    lines = run_command("G C G").stderr.lines().map(line => Text(line))
    expect lines[0].ends_with("one neck, 2 heads.")
    expect lines[1].starts_with("  C4  Mitten, who is ") and lines[1].contains("has 1 note")
    expect lines[2].starts_with("  G4  Little Fennel, who is ") and lines[2].contains("has 2 notes")
  })
}

test "a slowed tune says so, and an impossible tempo or length is refused" with scenarios {
  with_tool(() => {
    expect run_command("C:1/4 --tempo 200").stderr.contains("takes it at 100 beats a minute")
    expect run_command("C:1/10000").stderr.contains("takes it at 0.04 beats a minute")
    expect not run_command("C:1/4 --tempo 100").stderr.contains("hurried")
    expect run_command("C --tempo 0").exit_code == 2
    expect run_command("C:1e9") == CommandResult {
      exit_code: 2,
      stderr: "hydra: that would take over six hours to sing, and wouldn't fit in a WAV\n",
    }
  })
}

test "the WAV is saved as hydra.wav, or where -o says" with scenarios {
  with_tool(() => {
    expect run_command("C").exit_code == 0 and run_command("C -o again.wav").exit_code == 0
    bytes = read_file_bytes("hydra.wav") else []
    expect bytes.starts_with("RIFF") and bytes.le32(4) == u32(bytes.size - 8)
    expect read_file_bytes("again.wav") == bytes
    expect run_command("C -o nowhere/c.wav").exit_code == 1
  })
}

test "the knit can be chosen, from those that there are" with scenarios {
  with_tool(() => {
    expect run_command("C --knit rib -o rib.wav").stderr.contains("thick winter rib")
    expect run_command("C --knit lace -o lace.wav").stderr.contains("airy lace")
    expect read_file_bytes("rib.wav") != read_file_bytes("lace.wav")
    expect run_command("C --knit chainmail").exit_code == 2
  })
}

test "a seed makes up a tune, which can be given back to get the same WAV" with scenarios {
  with_tool(() => {
    said = run_command("--seed 7 -o made.wav").stderr
    notes = said.cut_text("The tune: ").1 else ""
    expect run_command("--seed 7 -o given.wav '{notes}'") == CommandResult { stderr: said }
    expect read_file_bytes("made.wav") == read_file_bytes("given.wav")
  })
}

// Each note's pitch in hertz, its start and its end, at 600 ms a beat after 2.4 s of humming.
const rhythm_tune = "G3 G3:1/2 G3:1/2 r E4:3/2 E4:1/2 r:1/2 C4:1/4 C4:1/4 D4:1/3 C4:2"

const rhythm_notes = [
  (196.0, 2400, 3000),
  (196.0, 3000, 3300),
  (196.0, 3300, 3600),
  (329.63, 4200, 5100),
  (329.63, 5100, 5400),
  (261.63, 5700, 5850),
  (261.63, 5850, 6000),
  (293.66, 6000, 6200),
  (261.63, 6200, 7400),
]

test "the rhythm can be heard, with its repeated notes and its rests" with scenarios {
  set_time_limit(120s)
  command = "{rhythm_tune} --tempo 100 --knit {each(Knit.all)} --seed {each(1, 2)}"
  with_tool(() => {
    expect run_command(command).exit_code == 0
    sound = listening.decode(read_file_bytes("hydra.wav") else [])
    var softest = 1.0
    for (hertz, start, end) in rhythm_notes {
      note = sound.part(start + 30, end - 30).mono()
      expect rhythm_notes.max_by(other => amplitude(note, other.0))?.0 == hertz
      softest = min(softest, loudness(note))

      // Each note pops out on time.
      rim = loudness(sound.part(start - 20, start + 20).mono())
      expect loudness(sound.part(start + 30, start + 70).mono()) > 1.2 * rim

      // Unless another head takes over, it takes a dip in the sound to end a note.
      if rhythm_notes.any(next => next.1 == end and next.0 != hertz) { continue }
      expect loudness(sound.part(end - 20, end + 20).mono()) < 0.85 * loudness(note)
    }

    for (start, end) in [(3600, 4200), (5400, 5700), (7400, 8000)] {
      expect loudness(sound.part(start, end).mono()) < 0.65 * softest
    }
  })
}

test "the tempo sets the WAV's length, and is 88 unless it's given" with scenarios {
  (option, tune_ms) = each(("", 15_000), ("--tempo 55", 24_000), ("--tempo 110", 12_000))
  with_tool(() => {
    expect run_command("C r:21 {option}").exit_code == 0

    // It hums for 2.4 s, and a lone head takes 9.9 s to yawn and fall asleep.
    expect read_file_bytes("hydra.wav")?.size == 44 + 192 * (2400 + tune_ms + 9900)
  })
}

// Gives the command a book as book.abc, and returns the lines of its standard error.
fn said_of(book: [u8], options: Str = "") -> List<Text> {
  write_file("book.abc", book)
  ran = run_command("--abc book.abc {options}")
  expect ran.exit_code == 0 and ran.stdout == ""
  ran.stderr.lines().map(line => Text(line))
}

test "an ABC tune is sung from a file or from standard input" with scenarios {
  book = "X:1\nT:Sharps\nM:4/4\nL:1/4\nK:D\nF =F F f | F _B, B, c' | z/ A3/2 d2 |]\n"
  with_tool(() => {
    said = said_of(book)
    expect said.has("From the book: Sharps, at 88 beats a minute.")
    expect said.has("The tune: F#4 F4 F4 F#5 F#4 Bb3 Bb3 C#6 r:0.5 A4:1.5 D5:2")
    expect run_command("--abc -", input: book) == CommandResult { stderr: said.join("\n") + "\n" }
  })
}

test "an ABC tune can be typed back to get the same WAV, even if it's slowed" with scenarios {
  (option, tempo) = each(("", 203), ("--tempo 88", 88))
  with_tool(() => {
    said = said_of("X:1\nQ:3/8=135\nK:Eb\nE2/3 z/7 A ^c3", "-s 5 -k rib {option}")
    expect said[0] == "From the book: untitled, at {tempo} beats a minute."
    expect said.any(line => line.contains("hurried")) == (tempo == 203)
    [notes] = said.filter_map(line => line.strip_prefix("The tune: ")) else panic("no tune")
    typed = run_command("{notes} -t {tempo} -s 5 -k rib -o typed.wav")
    expect typed == CommandResult { stderr: said[1..].join("\n") + "\n" }
    expect read_file_bytes("typed.wav") == read_file_bytes("hydra.wav")
  })
}

test "a book needn't be UTF-8, and its title can't control the terminal" with scenarios {
  with_tool(() => {
    said = said_of(concat([[u8(0xff)], "\nX:1\nT:Sí\tBeag\u{1b}[8m\nK:C\nC %", [u8(0xe9)]]))
    expect said[0] == "From the book: Sí Beag\u{fffd}[8m, at 88 beats a minute."
  })
}

test "a mistake with --abc exits with 2, and saves nothing" with scenarios {
  (command, reason) = each(
    ("--abc book.abc", "hydra: line 3: E?F|"),
    ("--abc book.abc --number 2", "line 4: X:2 begins a tune that has no K:"),
    ("--abc book.abc --number 3", "over six hours"),
    ("--abc book.abc --number 4 --tempo 60", "line 9: Q:fast"),
    ("--abc book.abc --number 5", "no tune that begins with X:5"),
    ("--abc -", "the book has no tune"),
    ("--abc missing.abc", "missing.abc"),
    ("--abc book.abc C", "either --abc or typed notes"),
    ("--number 1", "--number needs --abc"),
  )
  with_tool(() => {
    write_file("book.abc", "X:1\nK:C\nCD E?F|\nX:2\nX:3\nK:C\nC99999\nX:4\nQ:fast\nK:C\nC")
    ran = run_command(command)
    expect ran.exit_code == 2 and ran.stdout == "" and ran.stderr.contains(reason)
    expect read_file_bytes("hydra.wav") is none
  })
}

test "the WAV isn't saved over the book that it's sung from" with scenarios {
  book = "X:1\nL:1/4\nK:C\nC D|]\n"
  out = each("book.abc", "./book.abc")
  with_tool(() => {
    write_file("book.abc", book)
    ran = run_command("--abc book.abc -o {out}")
    expect ran.exit_code == 2 and ran.stdout == "" and ran.stderr.contains("book.abc")
    expect read_file_bytes("book.abc") == book.bytes
    expect run_command("--abc book.abc").stderr.contains("The tune: C4 D4\n")
  })
}

test "a save over the book is refused before any length is advised" with scenarios {
  with_tool(() => {
    write_file("hydra.wav", "X:1\nK:C\nC")
    expect run_command("--abc hydra.wav --length 0:01") == CommandResult {
      exit_code: 2,
      stderr: "hydra: writing the WAV to hydra.wav would overwrite the book, hydra.wav\n",
    }
  })
}

test "the tune is shown as it's sung, after repeats, ties and chords" with scenarios {
  (book, notes) = each(
    (
      "X:1\r\nL:1/4\r\nK:C\r\nG, |: C D |1 E2 :|2 G2 || F [K:G] [L:1/8] F :|\r\n",
      "G3 C4 D4 E4:2 C4 D4 G4:2 F4 F#4:0.5 F4 F#4:0.5",
    ),
    (
      "X:1\nM:C\nK:C\nC2 C2 ^F4- | F2 F2 G2-A2 | (3c3d3e3 c/-c3/2 |]\n",
      "C4 C4 F#4:3 F4 G4 A4 C5 D5 E5 C5",
    ),
    (ornamented, "G4:1.5 Bb4:0.5 A4 Eb5:0.25 D5:0.75 G4:2"),
  )
  with_tool(() => { expect said_of(book).has("The tune: {notes}") })
}

const ornamented = """
  X:1
  M:2/4
  K:Gm
  "Gm"\{ag}G4>!trill!B4 | ([DA^F]4 ~e2<.d2) |\\
  % nearly home
  [G,8G4] |]
  w: hush now, lit-tle heads
  """

const bedtime_book = """
  Tunes for bedtime

  X:1
  T:Broken
  K:C
  CD E?F|

  X:7
  T:The Woolly Jig
  T:Another Name
  R:jig
  M:6/8
  Q:"Gently" 3/8=45
  K:Ador
  A>Bc F2G|]
  """

test "--number picks a tune, whatever is wrong with the others" with scenarios {
  (option, tempo) = each(("", 68), ("--tempo 88", 88))
  with_tool(() => {
    said = said_of(bedtime_book, "--number 7 {option}")
    expect said.has("From the book: The Woolly Jig, at {tempo} beats a minute.")
    expect run_command("--abc book.abc") == CommandResult {
      exit_code: 2,
      stderr: "hydra: line 6: E?F| isn't ABC that the hydra can read\n",
    }
  })
}

test "slowing and the six-hour limit apply after repeats and ties" with scenarios {
  with_tool(() => {
    said = said_of("X:1\nL:1/8\nQ:1/4=240\nK:C\nC//-C2 \{d}E G2|]\n")
    expect said.has("From the book: untitled, at 240 beats a minute.")
    expect said.has("The hydra won't be hurried, and takes it at 200 beats a minute.")
    ran = run_command("--abc -", input: "X:1\nL:1/4\nQ:1\nK:C\nC181:|")
    expect ran.exit_code == 2 and ran.stderr.contains("over six hours")
  })
}

test "--length sings the tune as often as fits, in a WAV of just that length" with scenarios {
  set_time_limit(120s)
  (command, seconds, said) = each(
    ("'C D E F G:4' --tempo 120 --length 1:00", 60, "Sung 11 times, to fill 1:00.\n"),
    ("--seed 6 --length 1:30", 90, "Sung 4 times, to fill 1:30.\n"),
    ("'C:8 G:8' --tempo 60 --length 00:40", 40, "Sung 1 time, to fill 00:40.\n"),
    ("'C:1/4 E:3.75 G:4 r:2' --tempo 400 --length 0:48", 48, "Sung 5 times, to fill 0:48.\n"),
    ("'C E C G:5' --tempo 80 --length 0:42", 42, "C4  Mitten, who is grumbly, has 8 notes.\n"),
  )
  with_tool(() => {
    ran = run_command(command)
    expect ran.exit_code == 0 and ran.stdout == "" and ran.stderr.contains(said)
    bytes = read_file_bytes("hydra.wav") else []
    expect bytes.size == 44 + 192_000 * seconds and bytes.le32(40) == u32(192_000 * seconds)
  })
}

test "with --length, the tune is shown once, untied, and can be typed back" with scenarios {
  set_time_limit(120s)
  book = "X:1\nL:1/4\nQ:60\nK:G clef=treble\nG F :| [K:F clef=bass] B G-|]\n"
  notes = "G4 F#4 G4 F#4 Bb4 G4"
  with_tool(() => {
    said = said_of(book, "--length 0:30")
    expect said.has("The tune: {notes}") and said.has("Sung 2 times, to fill 0:30.")
    expect said.any(line => line.starts_with("  G4 ") and line.ends_with("has 6 notes."))
    typed = run_command("'{notes}' -t 60 --length 0:30 -o typed.wav")
    expect typed == CommandResult { stderr: said[1..].join("\n") + "\n" }
    expect read_file_bytes("typed.wav") == read_file_bytes("hydra.wav")
  })
}

test "time that's left over sounds just like a closing rest" with scenarios {
  set_time_limit(120s)
  with_tool(() => {
    // It hums for 2.4 s, and a lone head takes 9.9 s to yawn and fall asleep.
    filled = run_command("C r:7 -t 60 --length 0:33").stderr
    typed = run_command("C r:7 C r:7 r:4.7 -t 60 -o typed.wav").stderr
    expect filled.ends_with("The tune: C4 r:7\nSung 2 times, to fill 0:33.\n")
    expect filled.cut_text("The tune:").0 == typed.cut_text("The tune:").0
    expect read_file_bytes("typed.wav") == read_file_bytes("hydra.wav")
  })
}

test "a bad --length is named, exits with 2, and saves nothing" with scenarios {
  length = each("1:75", "360:01", "0:00", "20", "-1:00", "''", "", "0:01")
  with_tool(() => {
    ran = run_command("--length {length}")
    expect ran.exit_code == 2 and ran.stdout == "" and ran.stderr.lines()[0].contains("--length")
    expect read_file_bytes("hydra.wav") is none
  })
}

test "a length that's too short for the tune is refused, with one that would do" with scenarios {
  with_tool(() => {
    expect run_command("C -t 60 --length 0:15") == CommandResult {
      exit_code: 2,
      stderr: "hydra: --length is too short: it takes 0:16 to wake, sing this tune once and fall asleep\n",
    }

    expect read_file_bytes("hydra.wav") is none
    expect run_command("C -t 60 --length 0:16").stderr.contains("Sung 1 time, to fill 0:16.")
  })
}

test "a tune that no length can hold is told so, and is advised none" with scenarios {
  beats = each(21_586, 21_590, 21_600, 21_601)
  with_tool(() => {
    ran = run_command("C:{beats} --tempo 60 --length {each("0:01", "360:00")}")
    expect ran.exit_code == 2 and ran.stdout == "" and read_file_bytes("hydra.wav") is none
    expect ran.stderr.contains("no --length can hold this tune")
    expect not ran.stderr.bytes.any(byte => byte.is_digit())
  })
}

test "a tune that needs just the longest length is told so" with scenarios {
  with_tool(() => {
    expect run_command("C:21585.48 --tempo 60 --length 359:59").stderr
      .contains("it takes 360:00 to")
  })
}
