// One winding as a WAV file: mono, 16 bits.
//
// The box is played twice, first to find the sound's length and its peak, and then to write it. So
// it can be scaled never to clip, and none of it has to be kept in memory.

import ./cylinder { Cylinder }
import ./drive { Seconds }
import ./mixer { Mixer, Samples, stretch_size }
import ./movement { Winding }
import ./ringing { Ringing, block_size, sample_rate, stretch }
import ./score { Score }

const loudest_sample = 29_200  // 1 dB under the most that 16 bits can hold
const gain_bits = 32
const bytes_per_sample = 2
const bytes_per_write = 128 * 1024

// What the first playing found.
pub data Measured { samples: Size, peak: Size, winding: Winding }

// A WAV file's sizes have 32 bits, which is about 12 hours of sound.
pub type TooLong {}

pub fn measure(barrel: Cylinder, spring: Seconds) -> Measured {
  teeth = Ringing(barrel)
  var playing = Score(barrel, spring), samples = [i32(0); stretch_size], end = 0, peak = 0
  while playing.next(teeth) is some(passage) {
    end = passage.to
    var mixing = Mixer(teeth, passage.plucks)
    for start in passage.from..passage.to by stretch {
      mixing.go_to(start)
      peak = mixing.peak(peak, edit samples)
    }
  }

  Measured { samples: end * block_size, peak, winding: playing.winding }
}

pub fn header(samples: Size) -> List<u8> {
  data_size = samples * bytes_per_sample
  riff_size = u32.of(36 + data_size) else fail TooLong {}
  var bytes = copy "RIFF".bytes
  bytes.put_le32(riff_size)
  bytes.extend("WAVEfmt ")
  bytes.put_le32(16)  // the size of the format's fields
  bytes.put_le16(1)   // PCM
  bytes.put_le16(1)   // channels
  bytes.put_le32(sample_rate)
  bytes.put_le32(sample_rate * bytes_per_sample)
  bytes.put_le16(bytes_per_sample)
  bytes.put_le16(8 * bytes_per_sample)
  bytes.extend("data")
  bytes.put_le32(u32(data_size))
  bytes
}

// Writes what follows the header. `peak` has to be what `measure` found for the same box.
pub fn write_samples<E>(barrel: Cylinder, spring: Seconds, peak: Size, write: fn([u8]) fails E) {
  gain = if peak == 0 { 0 } else { (loudest_sample << gain_bits) / peak }
  teeth = Ringing(barrel)
  var playing = Score(barrel, spring), samples = [i32(0); stretch_size], buffer = List<u8>()
  while playing.next(teeth) is some(passage) {
    var mixing = Mixer(teeth, passage.plucks)
    for start in passage.from..passage.to by stretch {
      mixing.go_to(start)
      mixing.mix(edit samples)
      count = min(stretch, passage.to - start) * block_size
      buffer.extend(encode(samples, gain)[..count * bytes_per_sample])
      if buffer.size >= bytes_per_write {
        write(buffer)
        buffer.clear()
      }
    }
  }

  write(buffer)
}

simd fn encode(samples: Samples, gain: Size) -> [u8; stretch_size * bytes_per_sample] {
  var bytes = [u8(0); stretch_size * bytes_per_sample]
  for k in 0..stretch_size {
    scaled = i16((Int(samples[k]) * gain + (1 << (gain_bits - 1))) >> gain_bits)
    bytes.store_le16(k * bytes_per_sample, u16.wrap(scaled))
  }

  bytes
}
