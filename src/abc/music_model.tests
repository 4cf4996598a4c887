// A plain model of keys, accidentals, chords, ties and repeats. It has few pitches, so they meet.
import ../abc { sung }
import ../tune

table Place | spelling: Str | white_key: Int | in_g: Int {
  low_f     | "F"           | 65             | 1
  low_g     | "G"           | 67             | 0
  high_f    | "f"           | 77             | 1
}

type Shift = Int where -1 <= it <= 1
type Thirds = Int where 1 <= it <= 4
data Written { place: Place, shift: Shift?, is_tied: Bool }

type Event =
  | note(Written, Thirds)
  | chord(first: Written, others: List<Written>, thirds: Thirds, is_tied: Bool)
  | rest
  | bar
  | key_of_g(Bool)

data Section { body: List<Event>, endings: (List<Event>, List<Event>)? }

fn tie_sign(is_tied: Bool) -> Str {
  if is_tied { "-" } else { "" }
}

fn Written.spelled(self, thirds: Thirds) -> Text {
  sign = if @shift is some(semitones) { ["_", "=", "^"][semitones + 1] } else { "" }
  "{sign}{@place.spelling}{thirds}/3{tie_sign(@is_tied)}"
}

fn spelled(events: [Event]) -> Text {
  var music = ""
  for event in events {
    match event {
      :note(note, thirds) => music.add(note.spelled(thirds))
      :chord(first, others, thirds, is_tied) => {
        notes = ([first] + others).map(note => note.spelled(thirds))
        music.add("[{notes.join("")}]{tie_sign(is_tied)}")
      }
      :rest => music.add("z")
      :bar => music.add(" | ")
      :key_of_g(is_g) => music.add(if is_g { "[K:G]" } else { "[K:C]" })
    }
  }

  music
}

type Player {
  is_in_g: Bool = false,
  ties: List<Written> = [],               // The tied notes at the pitch that was just played.
  played: List<(tune.Pitch?, Int)> = [],  // Lengths are in thirds of a beat.
}

fn Player.pitch(self, note: Written) -> tune.Pitch {
  note.place.white_key + (note.shift else if @is_in_g { note.place.in_g } else { 0 })
}

fn Player.strike(edit self, notes: [Written], thirds: Thirds, edit bar: Map<Place, Shift>) {
  var sounding = List<Written>()
  for note in notes {
    if note.shift is some(semitones) { bar[note.place] = semitones }
    var shift: Shift? = bar.get(note.place)
    for tie in @ties {
      if shift is none and tie.place == note.place { shift = tie.shift }
    }

    sounding.push(Written { ..note, shift })
  }

  pitch = sounding.map(note => @pitch(note)).max() else panic("a chord has a note")
  if @ties.is_empty() or @played[@played.size - 1].0 != pitch { @played.push((pitch, 0)) }
  @played[@played.size - 1].1 += thirds
  @ties = sounding.filter(note => note.is_tied and @pitch(note) == pitch)
}

fn Player.play(edit self, events: [Event]) {
  var bar = Map<Place, Shift>()
  for event in events {
    match event {
      :note(note, thirds) => @strike([note], thirds, edit bar)
      :chord(first, others, thirds, is_tied) => {
        notes = ([first] + others).map(note => Written { ..note, is_tied: note.is_tied or is_tied })
        @strike(notes, thirds, edit bar)
      }
      :rest => {
        @played.push((none, 3))
        @ties.clear()
      }
      :bar => bar.clear()
      :key_of_g(is_g) => @is_in_g = is_g
    }
  }
}

fn Player.steps(self) -> List<tune.Step> {
  @played.map(((pitch, thirds)) => tune.Step { pitch, beats: F64(thirds) / 3.0 })
}

// A unison that's tied over a bar line is too rare in drawn tunes, so all the small ones are tried.
test "any chord of two notes leads into the next bar as the model plays it" {
  shifts: List<Shift?> = [none, -1, 0, 1]
  notes = [Place.low_f, :low_g].flat_map(place => {
    shifts.flat_map(shift => [false, true].map(is_tied => Written { place, shift, is_tied }))
  })

  (is_tied, from_g, into_g) = (each(false, true), each(false, true), each(false, true))
  next = Written { place: each(Place.low_f, :low_g), shift: none, is_tied: false }
  for first in notes {
    for second in notes {
      chord = Event.chord(first, [second], 3, is_tied)
      events: List<Event> = [:key_of_g(from_g), chord, :bar, :key_of_g(into_g), :note(next, 3)]
      var player = Player {}
      player.play(events)
      expect sung(spelled(events)) == tune.written(player.steps())
    }
  }
}

test "a tune is sung as the model plays it, and can be typed back" (sections: List<Section>) {
  var music = "C", player = Player { played: [(60, 3)] }
  for section in sections {
    music.add(" |: {spelled(section.body)}")
    began_in_g = player.is_in_g
    player.play(section.body)
    some((first, second)) = section.endings else continue
    music.add(" |1 {spelled(first)} :|2 {spelled(second)}\n")
    player.play(first)
    left_in_g = replace(edit player.is_in_g, began_in_g)
    player.play(section.body)
    player.is_in_g = left_in_g
    player.play(second)
  }

  expect tune.parse(sung(music)) == player.steps()
}
