import ./listening { Recording, amplitude, loudness }
import ./timing
import ./tune

fn fitting_for(notes: Str) -> Fitting { fitting.plan(timing.cues(tune.parse(notes), 120)) }

fn listen(plan: Fitting) -> Recording {
  var bytes = List<u8>()
  record(plan, 1, piece => bytes.extend(piece))
  listening.decode(bytes)
}

test "all the heads hum together, each at its own pitch" {
  chord = listen(fitting_for("A3 C#4 E4")).part(1700, 2150).mono()
  for hertz in [220.0, 277.18, 329.63] {
    expect amplitude(chord, hertz) > 0.015
    expect amplitude(chord, hertz * 1.0595) < 0.001
  }

  expect loudness(chord) < 0.1
}
