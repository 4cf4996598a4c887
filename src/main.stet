// The command: reads the options, saves the WAV and introduces the heads.
import cli
import io
import sockets
import tasks
import ./abc { Page }
import ./arrangement { Song }
import ./fitting { Fitting }
import ./hydra
import ./knit { Knit }
import ./lullaby
import ./programme
import ./running_time { RunningTime }
import ./timing
import ./tune
import ./wav

// No file is changed except by saving the WAV, so the claim in `run` covers the whole program.
claim never uses files except [files.read, save]
claim never uses save except [run]

const usual_tempo = 88

// A drowsy hydra hums a tune inside its pullover.
data Options {
  notes: List<Text>,     // the tune, as in "C E G:2 r:1/2 Bb3"
  abc: cli.FileOrDash?,  // sing a tune from this ABC file
  number: Int?,          // that tune's X: number, if it isn't the first
  seed: Int = 1,         // picks the heads' characters, and the tune if there's none
  knit: Knit = :jersey,  // the wool, from airiest to thickest
  tempo: timing.Tempo?,  // beats a minute, if not the ABC tune's own or 88
  length: RunningTime?,  // keep singing, so that the WAV lasts this long
  out: cli.FileOrDash?,  // where to save the WAV, if not hydra.wav
}
  where abc is none or notes.is_empty(), "give either --abc or typed notes, but not both",
    number is none or abc is not none, "--number needs --abc"

Options is cli.Cli {
  notes as "NOTE",
  abc as "--abc",
  number as "--number",
  seed as "-s --seed",
  knit as "-k --knit",
  tempo as "-t --tempo",
  length as "--length M:SS",
  out as "-o --out"
}

// Where the WAV is saved, or none if it's printed.
fn Options.path(self) -> Path? {
  if @out is some(out) { out.path() } else { "hydra.wav" }
}

// A printed WAV can reach a file too, as by the shell's >>.
fn destination(path: Path?) -> Path { path else "/dev/stdout" }

// An ABC file that can't be read is a mistake in the request, unlike a WAV that can't be saved.
type Unreadable { cause: io.Error }

Unreadable is Shown {
  fn text(self) -> LogLine { "{@cause}" }
}

type SavesOverBook { book: Path, out: Path }

SavesOverBook is Shown {
  fn text(self) -> LogLine {
    "writing the WAV to {@out} would overwrite the book, {@book}"
  }
}

// Goes by the files themselves, since one file can have many names.
fn protect_book(options: Options) {
  book = options.abc?.path() else return
  out = destination(options.path())
  if io.is_same_file(book, out) { fail SavesOverBook { book, out } }
}

// Old books often aren't UTF-8, but their music is ASCII.
fn read_page(file: cli.FileOrDash, number: Int?) -> Page {
  book = io.reader_or_stdin(file.path()).read_all() catch cause { fail Unreadable { cause } }
  abc.parse(book.utf8_lossy(), number)
}

// The song is from a book, or is typed, or else is made up from the seed.
fn choose_song(options: Options) -> Song {
  if options.abc is some(file) {
    Page { title, tempo, steps } = read_page(file, options.number)
    return Song { steps, tempo: options.tempo else tempo else usual_tempo, title }
  }

  steps = if options.notes.is_empty() {
    lullaby.compose(options.seed)
  } else {
    tune.parse(options.notes.join(" "))
  }

  Song { steps, tempo: options.tempo else usual_tempo }
}

fn save(path: Path?, plan: Fitting, knit: Knit, seed: Int) {
  proved require plan.end() <= wav.capacity_ms

  io.save_or_print(path, add => {
    hydra.record(plan, knit, seed, piece => {
      // Singing never waits, so it has to look out for a signal.
      if path is some(file) and not tasks.yield_now() { fail io.error(file, :canceled) }
      add(piece)
    })
  })
}

fn run(options: Options) {
  // The WAV only goes to a file that was found not to be the book, even if it's printed.
  claim before save(out, _, _, _) {
    if options.abc?.path() is some(book) { io.is_same_file(book, destination(out)) returned false }
  }

  claim before hydra.record(sung, _, _, _) {
    if options.length is some(length) { sung.end() == length.ms }
  }

  song = choose_song(options)
  protect_book(options)  // This comes before any advice about --length, which couldn't be taken.
  arranged = arrangement.arrange(song, options.seed, options.length)
  save(options.path(), arranged.plan, options.knit, options.seed)
  io.print_error(programme.report(song, arranged, options.knit, options.seed))
}

// A signal cancels a save before it ends the program, so that no unfinished file is left behind.
fn run_tidily(options: Options) {
  if options.path() is none { return run(options) }
  (_, received) = sockets.until_signal([:int, :term, :hup], 5s, () => run(options))
  if received is some(signal) { Signals.exit_with_signal(signal) }
}

fn main() -> u8 {
  options = cli.read<Options>("hydra") catch e { return cli.report(e) }
  run_tidily(options) catch e {
    return io.report(if e is io.Error(_) { 1 } else { 2 }, "hydra: {e}")
  }

  0
}
