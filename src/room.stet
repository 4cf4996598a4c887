// A small, carpeted room, so that a note rings on a little when its head ducks back in.
import ./wav { Block, frames_per_ms, mix }

// In frames. They share no factor, so their echoes don't pile up on one pitch.
const echo_lengths = [1123, 1559, 1951, 2399]
const feedback = 0.68
const wetness = 0.08

// A delay line that dulls what goes round it.
type Echo { frames: List<F64>, at: Size = 0, heard: F64 = 0.0 }

fn Echo.pass(edit self, sample: F64) {
  @frames[@at] = sample
  @at = if @at + 1 == @frames.size { 0 } else { @at + 1 }
  @heard = mix(@heard, @frames[@at], 0.35)
}

pub type Room { echoes: List<Echo> }

pub fn Room.new() -> Room {
  Room { echoes: echo_lengths.map(length => Echo { frames: List.filled(length, 0.0) }) }
}

pub fn Room.ring(edit self, edit block: Block) {
  for at in 0..frames_per_ms {
    heard = [@echoes[0].heard, @echoes[1].heard, @echoes[2].heard, @echoes[3].heard]

    // Taking half the total from each echo scatters them into one another, and adds no energy.
    scatter = (heard[0] + heard[1] + heard[2] + heard[3]) / 2.0
    for index, edit echo in @echoes {
      source = if index < 2 { block.left[at] } else { block.right[at] }
      echo.pass(source + feedback * (heard[index] - scatter))
    }

    block.left[at] += wetness * (heard[0] - heard[1])
    block.right[at] += wetness * (heard[2] - heard[3])
  }
}

test "a clap rings quietly on both sides, and has gone in a second" {
  var room = Room(), early = 0.0, late = 0.0
  for ms in 0..1500 {
    var block = Block {}
    if ms == 0 { block.left[0] = 1.0 }
    room.ring(edit block)
    for sample in block.right {
      if ms < 1000 { early = max(early, sample.abs()) } else { late = max(late, sample.abs()) }
    }
  }

  expect 0.001 < early < 0.05 and late < 1e-6
}
