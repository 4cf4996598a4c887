// Runs the real main on a simulated machine, for the tests in command/. A new test goes in:
//   typed.tests   for typed and made-up tunes, and what's said about them
//   sound.tests   for what can be measured in the WAV
//   books.tests   for --abc and --number, though ABC's own rules are tested in abc.tests
//   length.tests  for --length
//   saving.tests  for where the WAV goes, and where it mustn't
import server/scenarios { read_file_bytes, run_command, write_file }

pub fn with_tool(scene: fn()) { scenarios.run(main, autostart: false, scene) }

// Gives the command a book as book.abc, and returns the lines of its standard error.
pub fn said_of(book: [u8], options: Str = "") -> List<Text> {
  write_file("book.abc", book)
  ran = run_command("--abc book.abc {options}")
  expect ran.exit_code == 0 and ran.stdout == ""
  ran.stderr.lines().map(line => Text(line))
}

// Runs a command that has to be refused, and returns its message. A refusal exits with 2, prints
// nothing and saves nothing.
pub fn refusal_of(command: Str, input: [u8] = []) -> Text {
  before = read_file_bytes("hydra.wav")
  ran = run_command(command, input)
  expect ran.exit_code == 2 and ran.stdout == ""
  expect read_file_bytes("hydra.wav") == before
  ran.stderr
}
