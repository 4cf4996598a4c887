// The command: reads the options, and reports on the fitting.
import cli
import io
import ./tune

// A drowsy hydra hums a tune inside its pullover.
data Options {
  notes: List<Text>,  // the tune, as in "C E G:2 r:1/2 Bb3"
}

Options is cli.Cli { notes as "NOTE" }

fn main() -> u8 {
  options = cli.read<Options>("hydra") catch e { return cli.report(e) }
  steps = tune.parse(options.notes.join(" ")) catch e { return io.report(2, "hydra: {e}") }
  io.print_error("The tune: {tune.written(steps)}")
  0
}
