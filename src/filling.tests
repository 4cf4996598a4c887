import ./running_time { RunningTime }
import ./samples { Few, Ms, cues_of, drawn_cues }
import ./tune { Pitch }

test "a time fits to the millisecond, with its closing rest" {
  // It hums for 2.4 s, and a lone head takes 9.9 s to yawn and fall asleep.
  cues = cues_of("C r:9", 60)
  expect fill(cues, 1, 22_299) fails TooShort { needed_ms: 22_300 }
  expect [22_300, 32_299, 32_300].map(ms => Int(fill(cues, 1, ms).times)) == [1, 1, 2]
}

test "a lone head needs time for its sleeve after the last note" {
  expect fill(cues_of("C", 60), 1, 15_519) fails TooShort { needed_ms: 15_520 }
  expect [24_519, 24_520].map(ms => Int(fill(cues_of("C", 60), 1, ms).times)) == [9, 10]
}

expect "{TooShort { needed_ms: each(64_001, 65_000) }}".contains("it takes 1:05 to")

// A plain model: types the tune out ever more often, and gives the longest that fits a closing
// rest.
fn typed_out(cues: [Cue], seed: Int, ms: Size) -> Filling? {
  var best: Filling? = none, typed = List<Cue>(), times = 0
  while typed.sum(cue => Int(cue.ms)) < ms {
    typed.extend(cues)
    times += 1
    bare = fitting.plan(typed, seed)
    if bare.end() > ms { continue }
    bedtime = ms - (bare.end() - bare.bedtime)
    rest = Cue { pitch: none, ms: bedtime - 2400 - typed.sum(cue => Int(cue.ms)) }
    best = Filling { plan: fitting.plan(typed + [rest], seed), times }
  }

  best
}

type Seconds = Int where 1 <= it <= 90

test "it's like typing the tune out, with a closing rest" (
  notes: List<(Few?, Ms)>,
  seed: Int,
  seconds: Seconds,
) {
  cues = drawn_cues(notes)
  if cues.all(cue => cue.pitch is none) { return }  // A tune of only rests is refused as it's read.
  ms = seconds * 1000
  if typed_out(cues, seed, ms) is some(expected) {
    expect fill(cues, seed, ms) == expected and expected.plan.end() == ms
  } else {
    expect fill(cues, seed, ms) fails TooShort { .. }
  }
}

type Spare = Int where 0 <= it <= 25_000

test "any length in a refusal's words is accepted" (spare: Spare, seed: Int, last: Few?) {
  for held_ms in [spare + 150, 21_599_850 - spare] {
    cues = [Cue { pitch: 60, ms: held_ms }, Cue { pitch: last.map(few => Pitch(few)), ms: 150 }]
    said = {
      _ = fill(cues, seed, 1000)
      panic("nothing fits in a second")
    } catch e {
      "{e}"
    }

    advised = said.words().filter(word => word.bytes[0].is_digit())
    expect advised.is_empty() == (fitting.plan(cues, seed).end() > 360 * 60_000)
    for word in advised {
      expect RunningTime.read(word) is some(length) and fill(cues, seed, length.ms).times >= 1
    }
  }
}

// This is rare, and was found in a search of 200 seeds.
test "the most times are found, even where one time fewer doesn't fit" {
  cues = cues_of("C:0.15 D:0.33", 60)
  expect fitting.plan(cues, 196, 9).end() > 20_509
  expect fill(cues, 196, 20_509).times == 10
}
