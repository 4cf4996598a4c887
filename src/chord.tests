import ./samples { plan_of }

fn home_of(notes: Str) -> Chord { home(plan_of(notes).collar.turns) }

expect home_of("C C G G A A G:2 F F E E D D C:2") == Chord { root: 0, third: 4 }
expect home_of("A3 B3 C D E:2 C A3:2") == Chord { root: 9, third: 3 }
expect home_of("F#") == Chord { root: 6, third: 4 }

test "the chord's heads lead the hum, but everybody has a part" {
  c_major = Chord { root: 0, third: 4 }
  heads: List<Pitch> = [60, 62, 64]
  expect heads.map(head => c_major.share(heads, head)) == [5.0 / 11.0, 1.0 / 11.0, 5.0 / 11.0]
}
