// One winding as a WAV file: mono, 16 bits.
//
// The box is played twice, first to find the sound's length and its peak, and then to write it. So
// it can be scaled never to clip, and none of it has to be kept in memory.

import ./cylinder { Cylinder }
import ./drive { Seconds }
import ./movement { Movement }
import ./ringing { Block, Ringing, block_size, sample_rate }

const loudest_sample = 29_200  // 1 dB under the most that 16 bits can hold
const gain_bits = 32
const bytes_per_sample = 2
const blocks_per_write = 1024

// What the first playing found.
pub data Measured { samples: Size, peak: Size }

// A WAV file's sizes have 32 bits, which is about 12 hours of sound.
pub type TooLong {}

// Passes on each millisecond of sound, until the box has stopped and the last tooth has died away.
fn play<E>(barrel: Cylinder, spring: Seconds, hear: fn(Block) fails E) {
  var turning = Movement(barrel, spring), teeth = Ringing(barrel.comb, barrel.lift)
  while turning.step() is some(step) {
    for pin in barrel.pins[step.touched.from..step.touched.to] { teeth.damp(pin.tooth) }
    for pin in barrel.pins[step.plucked.from..step.plucked.to] { teeth.pluck(pin.tooth) }
    hear(teeth.next_block())
  }

  while not teeth.is_silent() { hear(teeth.next_block()) }
}

pub fn measure(barrel: Cylinder, spring: Seconds) -> Measured {
  var samples = 0, peak = 0
  play(barrel, spring, block => {
    samples += block_size
    peak = max(peak, peak_of(block))
  })

  Measured { samples, peak }
}

simd fn peak_of(block: Block) -> Size {
  var low = i32(0), high = i32(0)
  for sample in block { (low, high) = (min(low, sample), max(high, sample)) }
  max(-Int(low), Int(high))
}

pub fn header(samples: Size) -> List<u8> {
  data_size = samples * bytes_per_sample
  riff_size = u32.of(36 + data_size) else fail TooLong {}
  var bytes = copy "RIFF".bytes
  bytes.put_le32(riff_size)
  bytes.extend("WAVEfmt ")
  bytes.put_le32(16)  // the size of the format's fields
  bytes.put_le16(1)   // PCM
  bytes.put_le16(1)   // channels
  bytes.put_le32(sample_rate)
  bytes.put_le32(sample_rate * bytes_per_sample)
  bytes.put_le16(bytes_per_sample)
  bytes.put_le16(8 * bytes_per_sample)
  bytes.extend("data")
  bytes.put_le32(u32(data_size))
  bytes
}

// Writes what follows the header. `peak` has to be what `measure` found for the same box.
pub fn write_samples<E>(barrel: Cylinder, spring: Seconds, peak: Size, write: fn([u8]) fails E) {
  gain = if peak == 0 { 0 } else { (loudest_sample << gain_bits) / peak }
  var buffer = List<u8>()
  play(barrel, spring, block => {
    buffer.extend(encode(block, gain))
    if buffer.size >= blocks_per_write * block_size * bytes_per_sample {
      write(buffer)
      buffer.clear()
    }
  })

  write(buffer)
}

simd fn encode(block: Block, gain: Size) -> [u8; block_size * bytes_per_sample] {
  var bytes = [u8(0); block_size * bytes_per_sample]
  for k in 0..block_size {
    scaled = i16((Int(block[k]) * gain + (1 << (gain_bits - 1))) >> gain_bits)
    bytes.store_le16(k * bytes_per_sample, u16.wrap(scaled))
  }

  bytes
}
