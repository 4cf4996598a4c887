// Typed and made-up tunes, and what's said about them.
import server/scenarios { CommandResult, read_file_bytes, run_command }
import ../main { refusal_of, with_tool }

test "README.md's first example says and saves what it shows" with scenarios {
  said = """
    One pullover in airy lace, one neck, 6 heads.
      C4  Mitten, who is grumbly, has 3 notes.
      D4  Clement, who is grumbly, has 2 notes.
      E4  Mabel, who is proud, has 2 notes.
      F4  Little Osbert, who is dreamy, has 2 notes.
      G4  Little Fennel, who is proud, has 3 notes.
      A4  Little Agnes, who is bashful, has 2 notes.
    The sleeves get 2 visits.
    The tune: C4 C4 G4 G4 A4 A4 G4:2 F4 F4 E4 E4 D4 D4 C4:2
    """
  with_tool(() => {
    ran = run_command("'C C G G A A G:2 | F F E E D D C:2' --knit lace -o twinkle.wav")
    expect ran == CommandResult { stderr: "{said}\n" }
    expect read_file_bytes("twinkle.wav")?.size == 4_801_580
  })
}

test "a tune may be one argument or several" with scenarios {
  with_tool(() => {
    expect run_command("c e g:2").stderr.contains("C4 E4 G4:2")
    expect run_command("'c e g:2'") == run_command("c e g:2")
  })
}

test "a mistake in the tune is named" with scenarios {
  with_tool(() => {
    expect refusal_of("C C9") == "hydra: no head can reach C9: they sing from A0 to C8\n"
  })
}

test "the heads are introduced, from low to high" with scenarios {
  with_tool(() => {
    lines = run_command("G C G").stderr.lines().map(line => Text(line))
    expect lines[0].ends_with("one neck, 2 heads.")
    expect lines[1].starts_with("  C4  Mitten, who is ") and lines[1].contains("has 1 note")
    expect lines[2].starts_with("  G4  Little Fennel, who is ") and lines[2].contains("has 2 notes")
  })
}

test "a slowed tune says so, and an impossible tempo or length is refused" with scenarios {
  with_tool(() => {
    expect run_command("C:1/4 --tempo 200").stderr.contains("takes it at 100 beats a minute")
    expect run_command("C:1/10000").stderr.contains("takes it at 0.04 beats a minute")
    expect not run_command("C:1/4 --tempo 100").stderr.contains("hurried")
    expect refusal_of("C --tempo 0").contains("must be at least 1")
    expect refusal_of(each("C:1e9", "C:21601 --tempo 60"))
      == "hydra: that would take over six hours to sing, and wouldn't fit in a WAV\n"
  })
}

test "the tune is shown in one spelling, before the tempo that it's slowed to" with scenarios {
  with_tool(() => {
    ran = run_command("'c#,Db | r:1/2' bb3:1/4 --tempo 200 --knit rib")
    expect ran.exit_code == 0 and ran.stdout == ""
    expect ran.stderr.lines().last_items(2) == [
      "The tune: C#4 C#4 r:0.5 Bb3:0.25",
      "The hydra won't be hurried, and takes it at 100 beats a minute.",
    ]
  })
}

test "a seed makes up a tune, which can be given back to get the same WAV" with scenarios {
  with_tool(() => {
    said = run_command("--seed 7 -o made.wav").stderr
    notes = said.cut_text("The tune: ").1 else ""
    expect run_command("--seed 7 -o given.wav '{notes}'") == CommandResult { stderr: said }
    expect read_file_bytes("made.wav") == read_file_bytes("given.wav")
  })
}
