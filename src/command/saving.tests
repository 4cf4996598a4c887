// Where the WAV goes, and where it mustn't. The scripts in test/ try links and signals.
import server/scenarios { read_file_bytes, run_command, write_file }
import ../main { refusal_of, with_tool }

test "the WAV is saved as hydra.wav, or where -o says" with scenarios {
  with_tool(() => {
    expect run_command("C").exit_code == 0 and run_command("C -o again.wav").exit_code == 0
    bytes = read_file_bytes("hydra.wav") else []
    expect bytes.starts_with("RIFF") and bytes.le32(4) == u32(bytes.size - 8)
    expect read_file_bytes("again.wav") == bytes
  })
}

test "a WAV that can't be saved is named, and exits with 1" with scenarios {
  with_tool(() => {
    ran = run_command("{each("C", "'C E G'")} -o nowhere/c.wav")
    expect ran.exit_code == 1 and ran.stdout == "" and ran.stderr.contains("nowhere/c.wav")
  })
}

test "the WAV isn't saved over the book that it's sung from" with scenarios {
  book = "X:1\nL:1/4\nK:C\nC D|]\n"
  out = each("book.abc", "./book.abc")
  with_tool(() => {
    write_file("book.abc", book)
    expect refusal_of("--abc book.abc -o {out}").contains("book.abc")
    expect read_file_bytes("book.abc") == book.bytes
    expect run_command("--abc book.abc").stderr.contains("The tune: C4 D4\n")
  })
}

test "a save over the book is refused before any length is advised" with scenarios {
  with_tool(() => {
    write_file("hydra.wav", "X:1\nK:C\nC")
    expect refusal_of("--abc hydra.wav --length 0:01")
      == "hydra: writing the WAV to hydra.wav would overwrite the book, hydra.wav\n"
  })
}
