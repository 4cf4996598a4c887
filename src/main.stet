// The command: reads the options, saves the WAV and introduces the heads.
import cli
import io
import sockets
import tasks
import ./fitting
import ./hydra
import ./knit { Knit }
import ./lullaby
import ./programme
import ./timing
import ./tune

// A drowsy hydra hums a tune inside its pullover.
data Options {
  notes: List<Text>,         // the tune, as in "C E G:2 r:1/2 Bb3"
  seed: Int = 1,             // picks the heads' characters, and the tune if there's none
  knit: Knit = :jersey,      // the wool, from airiest to thickest
  tempo: timing.Tempo = 88,  // beats a minute
  out: cli.FileOrDash?,      // where to save the WAV, if not hydra.wav
}

Options is cli.Cli {
  notes as "NOTE",
  seed as "-s --seed",
  knit as "-k --knit",
  tempo as "-t --tempo",
  out as "-o --out"
}

// Where the WAV is saved, or none if it's printed.
fn Options.path(self) -> Path? {
  if @out is some(out) { out.path() } else { "hydra.wav" }
}

fn run(options: Options) {
  steps = if options.notes.is_empty() {
    lullaby.compose(options.seed)
  } else {
    tune.parse(options.notes.join(" "))
  }

  plan = fitting.plan(timing.cues(steps, options.tempo), options.seed)
  path = options.path()
  io.save_or_print(path, add => {
    hydra.record(plan, options.knit, options.seed, piece => {
      // Singing never waits, so it has to look out for a signal.
      if path is some(file) and not tasks.yield_now() { fail io.error(file, :canceled) }
      add(piece)
    })
  })

  io.print_error(programme.notes(steps, options.tempo, plan, options.knit, options.seed))
}

// A signal cancels a save before it ends the program, so that no unfinished file is left behind.
fn run_tidily(options: Options) {
  if options.path() is none { return run(options) }
  (_, received) = sockets.until_signal([:int, :term, :hup], 5s, () => run(options))
  if received is some(signal) { Signals.exit_with_signal(signal) }
}

fn main() -> u8 {
  options = cli.read<Options>("hydra") catch e { return cli.report(e) }
  run_tidily(options) catch e {
    return io.report(if e is io.Error(_) { 1 } else { 2 }, "hydra: {e}")
  }

  0
}
