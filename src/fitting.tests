import ./tune

test "each note is a turn for the head with its pitch" {
  fitting = plan(timing.cues(tune.parse("G C:2 r G"), 120))
  expect fitting.heads == [60, 67]
  expect fitting.collar.turns == [
    Turn { head: 67, start: 2400, end: 2900 },
    Turn { head: 60, start: 2900, end: 3900 },
    Turn { head: 67, start: 4400, end: 4900 },
  ]
}
