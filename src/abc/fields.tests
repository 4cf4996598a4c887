import ./book { Entry }
import ./refusal { Refusal }

fn entry_of(fields: Str) -> Entry { book.find("X:1\n{fields}", none) }
fn header_with(fields: Str) -> Header { header(entry_of("{fields}\nK:C").header, []) }

fn title_of(fields: Str) -> Text {
  entry = entry_of(fields)
  title(entry.header, entry.body)
}

test "the first K: ends the header" {
  entry = entry_of("% a comment\nH:long\n+:ago\nK: D % sharps\nM:2/4\nQ:60\nK:F")
  read = header(entry.header, [])
  expect entry.header.last()?.source.line == 5 and entry.body.size == 3 and read.tempo is none
  expect read.staff.signature == 2 and read.staff.unit.to_float() == 0.125
}

expect header_with("M:2/4").staff.unit.to_float() == 0.0625
expect header_with(each("M:2/4\nL:1/4", "L: 1/4\nM:2/4")).staff.unit.to_float() == 0.25

expect header_with(each("Q:90", `Q:"Gently" 3/8=60`, `Q:3/8=60 "or 1/4=50"`)).tempo == 90
expect header_with(each("Q:90\nQ:fast", "Q:\"Gently\"\nQ:90")).tempo == 90
expect header_with(each("R:air", `Q:"Gently"`)).tempo is none

expect header_with(each("Q:fast", "Q:0", `Q:60 "slow`, `Q:6"or"0`)) fails Refusal {
  problem: :bad_tempo,
  ..,
}

expect header_with(each("L:", "L:0", "L:1/0", "L:short")) fails Refusal { problem: :bad_unit, .. }
expect header_with("K:H") fails Refusal { problem: :bad_key, .. }
expect header_with("CDE|") fails Refusal { problem: :before_key, .. }
expect entry_of("T:Keyless\nCDE|") fails Refusal { problem: :no_key, .. }

expect header_with("V:alto clef=treble\nV:alto").staff.voice == "alto"
expect header_with("V:1\nV:2") fails Refusal { problem: :second_voice, .. }

expect title_of(each("T: Hush % now\nT:Other\nK:C", "K:C\nT:Hush")) == "Hush"
expect title_of(each("K:C", "T:\nK:C")) == "untitled"
expect title_of(each("T:| Hush\nK:C", "K:C\nT:| C\nT: | Hush")) == "| Hush"
