// What can be measured in the command's WAV.
import server/scenarios { read_file_bytes, run_command }
import ../knit { Knit }
import ../listening { amplitude, loudness }
import ../main { refusal_of, with_tool }

test "the knit can be chosen, from those that there are" with scenarios {
  with_tool(() => {
    expect run_command("C --knit rib -o rib.wav").stderr.contains("thick winter rib")
    expect run_command("C --knit lace -o lace.wav").stderr.contains("airy lace")
    expect read_file_bytes("rib.wav") != read_file_bytes("lace.wav")
    expect refusal_of("C --knit chainmail").contains("--knit")
  })
}

// Each note's pitch in hertz, its start and its end, at 600 ms a beat after 2.4 s of humming.
const rhythm_tune = "G3 G3:1/2 G3:1/2 r E4:3/2 E4:1/2 r:1/2 C4:1/4 C4:1/4 D4:1/3 C4:2"

const rhythm_notes = [
  (196.0, 2400, 3000),
  (196.0, 3000, 3300),
  (196.0, 3300, 3600),
  (329.63, 4200, 5100),
  (329.63, 5100, 5400),
  (261.63, 5700, 5850),
  (261.63, 5850, 6000),
  (293.66, 6000, 6200),
  (261.63, 6200, 7400),
]

test "the rhythm can be heard, with its repeated notes and its rests" with scenarios {
  set_time_limit(120s)
  command = "{rhythm_tune} --tempo 100 --knit {each(Knit.all)} --seed {each(1, 2)}"
  with_tool(() => {
    expect run_command(command).exit_code == 0
    sound = listening.decode(read_file_bytes("hydra.wav") else [])
    var softest = 1.0
    for (hertz, start, end) in rhythm_notes {
      note = sound.part(start + 30, end - 30).mono()
      expect rhythm_notes.max_by(other => amplitude(note, other.0))?.0 == hertz
      softest = min(softest, loudness(note))

      // Each note pops out on time.
      rim = loudness(sound.part(start - 20, start + 20).mono())
      expect loudness(sound.part(start + 30, start + 70).mono()) > 1.2 * rim

      // Unless another head takes over, it takes a dip in the sound to end a note.
      if rhythm_notes.any(next => next.1 == end and next.0 != hertz) { continue }
      expect loudness(sound.part(end - 20, end + 20).mono()) < 0.85 * loudness(note)
    }

    for (start, end) in [(3600, 4200), (5400, 5700), (7400, 8000)] {
      expect loudness(sound.part(start, end).mono()) < 0.65 * softest
    }
  })
}

test "the tempo sets the WAV's length, and is 88 unless it's given" with scenarios {
  (option, tune_ms) = each(("", 15_000), ("--tempo 55", 24_000), ("--tempo 110", 12_000))
  with_tool(() => {
    expect run_command("C r:21 {option}").exit_code == 0

    // It hums for 2.4 s, and a lone head takes 9.9 s to yawn and fall asleep.
    expect read_file_bytes("hydra.wav")?.size == 44 + 192 * (2400 + tune_ms + 9900)
  })
}
