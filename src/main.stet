// The command: reads the options, and reports on the fitting.
import cli
import io
import ./fitting
import ./programme
import ./timing
import ./tune

// A drowsy hydra hums a tune inside its pullover.
data Options {
  notes: List<Text>,         // the tune, as in "C E G:2 r:1/2 Bb3"
  seed: Int = 1,             // picks the heads' characters
  tempo: timing.Tempo = 88,  // beats a minute
}

Options is cli.Cli { notes as "NOTE", seed as "-s --seed", tempo as "-t --tempo" }

fn run(options: Options) {
  steps = tune.parse(options.notes.join(" "))
  plan = fitting.plan(timing.cues(steps, options.tempo))
  io.print_error(programme.notes(steps, options.tempo, plan, options.seed))
}

fn main() -> u8 {
  options = cli.read<Options>("hydra") catch e { return cli.report(e) }
  run(options) catch e { return io.report(2, "hydra: {e}") }
  0
}
