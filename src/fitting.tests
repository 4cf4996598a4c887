import ./samples { Few, Ms, drawn_cues, plan_of }

test "each note is a turn for the head with its pitch" {
  fitting = plan_of("G C:2 r G")
  expect fitting.heads == [60, 67]
  expect fitting.collar.turns == [
    Turn { head: 67, start: 2400, end: 2900 },
    Turn { head: 60, start: 2900, end: 3900 },
    Turn { head: 67, start: 4400, end: 4900 },
  ]
}

test "heads stray now and then during a long tune" (seed: Int) {
  trips = plan_of("C D E G A G E D ".repeat(15), seed: seed).sleeves.turns
  expect 6 <= trips.size <= 14
}

test "a lone head waits until its tune is over" (seed: Int) {
  trips = plan_of("C ".repeat(20), seed: seed).sleeves.turns
  expect trips == [Turn { head: 60, start: 12_620, end: 14_620 }]
}

type Times = Int where 1 <= it <= 12

test "singing a tune again is like typing it again" (
  notes: List<(Few?, Ms)>,
  times: Times,
  seed: Int,
) {
  cues = drawn_cues(notes)
  expect plan(cues, seed, times) == plan(cues.repeat(times), seed)
}
