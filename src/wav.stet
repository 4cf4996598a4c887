// Sound, and its form in a WAV file: 16-bit stereo at 48 kHz.
import math { pi }

pub const frames_per_ms = 48
pub const frames_per_second = frames_per_ms * 1000

const bytes_per_frame = 4

// A WAV's sizes have 32 bits, which is enough for about 6 hours and 12 minutes.
pub const capacity_ms = ((1 << 32) - 44) / (frames_per_ms * bytes_per_frame)

// One millisecond of one channel. Full scale is 1.
pub type Samples = [F64; frames_per_ms]

// One millisecond of sound.
pub data Block { left: Samples = [0.0; frames_per_ms], right: Samples = [0.0; frames_per_ms] }

pub fn mix(from: F64, to: F64, part: F64) -> F64 { from + (to - from) * part }

// How far through its block a frame is.
pub fn progress(frame: Int) -> F64 { F64(frame + 1) / F64(frames_per_ms) }

// The left and right gains that put a sound at `pan`, from -1 to 1, without changing its power.
pub fn speaker_gains(pan: F64) -> (F64, F64) {
  angle = (pan + 1.0) * pi / 4.0
  (angle.cos(), angle.sin())
}

// The 44 bytes that start a file with this much sound in it.
pub fn header(ms: Size) -> List<u8> {
  proved require ms <= capacity_ms

  data_size = ms * frames_per_ms * bytes_per_frame
  var bytes = copy "RIFF".bytes
  bytes.put_le32(u32(36 + data_size))
  bytes.extend("WAVEfmt ")
  bytes.put_le32(16)  // the size of the format
  bytes.put_le16(1)   // plain samples
  bytes.put_le16(2)   // channels
  bytes.put_le32(frames_per_second)
  bytes.put_le32(frames_per_second * bytes_per_frame)
  bytes.put_le16(bytes_per_frame)
  bytes.put_le16(16)  // bits in a sample
  bytes.extend("data")
  bytes.put_le32(u32(data_size))
  bytes
}

// Many low heads purring at once can peak near full scale. Whatever is above this is rounded off.
const knee = 0.75

fn softened(sample: F64) -> F64 {
  if sample.abs() <= knee { return sample }
  room = 0.99 - knee
  (knee + room * ((sample.abs() - knee) / room).tanh()).copysign(sample)
}

fn quantized(sample: F64) -> u16 {
  level = (softened(sample) * 32767.0).round_half_even()
  u16.wrap(level.to_int(-32767, 32767) else panic("a softened sample is in range"))
}

pub fn Block.encoded(self) -> [u8; frames_per_ms * bytes_per_frame] {
  var bytes = [u8(0); frames_per_ms * bytes_per_frame]
  for at in 0..frames_per_ms {
    bytes.store_le16(at * bytes_per_frame, quantized(@left[at]))
    bytes.store_le16(at * bytes_per_frame + 2, quantized(@right[at]))
  }

  bytes
}

test "the header counts the sound that follows it" {
  bytes = header(1000)
  expect bytes.size == 44 and bytes.le32(4) == 192_036 and bytes.le32(40) == 192_000
}

test "the header describes plain 16-bit stereo at 48 kHz, in every field" {
  bytes = header(capacity_ms)
  expect bytes[..4] == "RIFF" and bytes[8..16] == "WAVEfmt " and bytes[36..40] == "data"
  expect [20, 22, 32, 34].map(at => bytes.load_le16(at)) == [1, 2, 4, 16]
  expect [16, 24, 28].map(at => bytes.load_le32(at)) == [16, 48_000, 192_000]
}

test "frames are signed, little-endian and left first" {
  var block = Block {}
  block.left[0] = 0.75
  block.right[0] = -0.75
  block.right[1] = 0.5
  expect block.encoded()[..8] == [0xff, 0x5f, 0x01, 0xa0, 0, 0, 0, 0x40]
}

test "a loud peak is rounded off, and never clipped" {
  peaks = [0.75, 0.76, 0.9, 1.0, 1.5, 1e9].map(peak => softened(peak))
  for at in 1..peaks.size { expect peaks[at - 1] < peaks[at] <= 0.99 }
  expect softened(0.76).is_near(0.76, 1e-4) and softened(-1.0) == -softened(1.0)

  var block = Block {}
  (block.left[0], block.right[0]) = (1.5, -1.5)
  levels = [0, 2].map(at => Int(i16.wrap(block.encoded().load_le16(at))))
  expect 32_000 < levels[0] < 32_500 and levels[1] == -levels[0]
}
