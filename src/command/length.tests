// Singing for a chosen time, with --length.
import server/scenarios { CommandResult, read_file_bytes, run_command }
import ../main { refusal_of, said_of, with_tool }

test "--length sings the tune as often as fits, in a WAV of just that length" with scenarios {
  set_time_limit(120s)
  (command, seconds, said) = each(
    ("'C D E F G:4' --tempo 120 --length 1:00", 60, "Sung 11 times, to fill 1:00.\n"),
    ("--seed 6 --length 1:30", 90, "Sung 4 times, to fill 1:30.\n"),
    ("'C:8 G:8' --tempo 60 --length 00:40", 40, "Sung 1 time, to fill 00:40.\n"),
    ("'C:1/4 E:3.75 G:4 r:2' --tempo 400 --length 0:48", 48, "Sung 5 times, to fill 0:48.\n"),
    ("'C E C G:5' --tempo 80 --length 0:42", 42, "C4  Mitten, who is grumbly, has 8 notes.\n"),
  )
  with_tool(() => {
    ran = run_command(command)
    expect ran.exit_code == 0 and ran.stdout == "" and ran.stderr.contains(said)
    bytes = read_file_bytes("hydra.wav") else []
    expect bytes.size == 44 + 192_000 * seconds and bytes.le32(40) == u32(192_000 * seconds)
  })
}

test "with --length, the tune is shown once, untied, and can be typed back" with scenarios {
  set_time_limit(120s)
  book = "X:1\nL:1/4\nQ:60\nK:G clef=treble\nG F :| [K:F clef=bass] B G-|]\n"
  notes = "G4 F#4 G4 F#4 Bb4 G4"
  with_tool(() => {
    said = said_of(book, "--length 0:30")
    expect said.has("The tune: {notes}") and said.has("Sung 2 times, to fill 0:30.")
    expect said.any(line => line.starts_with("  G4 ") and line.ends_with("has 6 notes."))
    typed = run_command("'{notes}' -t 60 --length 0:30 -o typed.wav")
    expect typed == CommandResult { stderr: said[1..].join("\n") + "\n" }
    expect read_file_bytes("typed.wav") == read_file_bytes("hydra.wav")
  })
}

test "the times sung come last, after the tempo that a tune is slowed to" with scenarios {
  set_time_limit(120s)
  with_tool(() => {
    expect said_of("X:1\nL:1/4\nQ:240\nK:C\nC/ z59/2|]\n", "--length 0:40").last_items(3) == [
      "The tune: C4:0.5 r:29.5",
      "The hydra won't be hurried, and takes it at 200 beats a minute.",
      "Sung 3 times, to fill 0:40.",
    ]
  })
}

test "time that's left over sounds just like a closing rest" with scenarios {
  set_time_limit(120s)
  with_tool(() => {
    // It hums for 2.4 s, and a lone head takes 9.9 s to yawn and fall asleep.
    filled = run_command("C r:7 -t 60 --length 0:33").stderr
    typed = run_command("C r:7 C r:7 r:4.7 -t 60 -o typed.wav").stderr
    expect filled.ends_with("The tune: C4 r:7\nSung 2 times, to fill 0:33.\n")
    expect filled.cut_text("The tune:").0 == typed.cut_text("The tune:").0
    expect read_file_bytes("typed.wav") == read_file_bytes("hydra.wav")
  })
}

test "a bad --length is named, exits with 2, and saves nothing" with scenarios {
  length = each("1:75", "360:01", "0:00", "20", "-1:00", "''", "", "0:01")
  with_tool(() => {
    expect refusal_of("--length {length}").lines()[0].contains("--length")
  })
}

test "a length that's too short for the tune is refused, with one that would do" with scenarios {
  with_tool(() => {
    expect refusal_of("C -t 60 --length 0:15")
      == "hydra: --length is too short: it takes 0:16 to wake, sing this tune once and fall asleep\n"
    expect run_command("C -t 60 --length 0:16").stderr.contains("Sung 1 time, to fill 0:16.")
    expect refusal_of("'C r:52' --tempo 60 --length 1:05")
      .contains("--length is too short: it takes 1:06 to")
  })
}

test "a tune that no length can hold is told so, and is advised none" with scenarios {
  beats = each(21_586, 21_590, 21_600, 21_601)
  with_tool(() => {
    said = refusal_of("C:{beats} --tempo 60 --length {each("0:01", "1:00", "360:00")}")
    expect said.contains("no --length can hold this tune")
    expect not said.bytes.any(byte => byte.is_digit())
  })
}

test "a tune that needs just the longest length is told so" with scenarios {
  with_tool(() => {
    expect refusal_of("C:21585.48 --tempo 60 --length 359:59").contains("it takes 360:00 to")
  })
}
