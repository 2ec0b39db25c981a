// One winding as a WAV file: mono, 16 bits.
//
// The box is played twice, first to find the sound's length and its peak, and then to write it. So
// it can be scaled never to clip, and none of it has to be kept in memory. Each time, the cores
// take its passages in turn.

import cores
import tasks
import ./cylinder { Cylinder }
import ./drive { Seconds }
import ./mixer { Mixer, Samples, stretch_size }
import ./movement { Winding }
import ./partials { sample_of }
import ./ringing { Ringing, block_size, lanes, sample_rate, stretch }
import ./score { Passage, Score }

const loudest_sample = 29_200  // 1 dB under the most that 16 bits can hold
const gain_bits = 32
const bytes_per_sample = 2
const header_size = 44

// Writes end at multiples of this in the file, which lets the system use fewer, larger pages.
const bytes_per_write = 256 * 1024

// What the first playing found.
pub data Measured { samples: Size = 0, peak: Size = 0, winding: Winding = Winding {} }

// A WAV file's sizes have 32 bits, which is about 12 hours of sound.
pub type TooLong {}

// What the cores share as they play.
type Playing { score: Score, found: Measured = Measured {}, is_over: Bool = false }

fn Playing.next(edit self, teeth: Ringing) -> Passage? {
  passage = @score.next(teeth)
  if passage is some(dealt) { @found.samples = dealt.to * block_size } else { @is_over = true }
  @found.winding = @score.winding
  passage
}

// Returns the highest peak that any core has found.
fn Playing.share_peak(edit self, peak: Size) -> Size {
  @found.peak = max(@found.peak, peak)
  @found.peak
}

fn Playing.measured(self) -> Measured { @found }
fn Playing.has_ended(self) -> Bool { @is_over }

locked port Passages = Playing { next, share_peak, measured, has_ended }

// A short sound has too few passages to be worth many threads.
fn cores_for(spring: Seconds) -> Int { min(min(cores.count(), 1 + spring / 8), cores.most_threads) }

pub fn measure(barrel: Cylinder, teeth: Ringing, spring: Seconds) -> Measured {
  with Passages = Playing { score: Score(barrel, spring) } {
    cores.each(cores_for(spring), _ => {
      var samples = [i32(0); stretch_size], peak = 0
      while Passages.next(teeth) is some(passage) {
        peak = Passages.share_peak(peak_in(passage, teeth, peak, edit samples))
      }
    })

    Passages.measured()
  }
}

// Returns the passage's largest sample, ignoring the sign, or `known` if that's larger.
fn peak_in(passage: Passage, teeth: Ringing, known: Size, edit samples: Samples) -> Size {
  claim result >= known and stays_under(passage, teeth, result, passage.to)

  var mixing = Mixer(teeth, passage.plucks), peak = known, start = passage.from
  while start < passage.to {
    mixing.go_to(start)
    peak = mixing.peak(peak, edit samples)
    prove every time in start..start + stretch {
      every tap in 0..block_size {
        sample_of(teeth, passage.plucks, time, tap)
            == mixing.sample((time - start) * block_size + tap)
          and -peak <= sample_of(teeth, passage.plucks, time, tap) <= peak
      }
    }

    start += stretch
  }

  peak
}

spec fn stays_under(passage: Passage, teeth: Ringing, peak: Int, end: Int) -> Bool {
  every time in passage.from..end {
    every tap in 0..block_size { -peak <= sample_of(teeth, passage.plucks, time, tap) <= peak }
  }
}

pub fn file_size(samples: Size) -> Size { header_size + samples * bytes_per_sample }

pub fn header(samples: Size) -> List<u8> {
  data_size = samples * bytes_per_sample
  riff_size = u32.of(36 + data_size) else fail TooLong {}
  var bytes = copy "RIFF".bytes
  bytes.put_le32(riff_size)
  bytes.extend("WAVEfmt ")
  bytes.put_le32(16)  // the size of the format's fields
  bytes.put_le16(1)   // PCM
  bytes.put_le16(1)   // channels
  bytes.put_le32(sample_rate)
  bytes.put_le32(sample_rate * bytes_per_sample)
  bytes.put_le16(bytes_per_sample)
  bytes.put_le16(8 * bytes_per_sample)
  bytes.extend("data")
  bytes.put_le32(u32(data_size))
  bytes
}

// Writes what follows the header, in any order, by passing `write` places in the file and their
// bytes. `peak` has to be what `measure` found for the same box.
//
// Until the last passage has begun, one more thread calls `meanwhile`, for as long as that returns
// true.
pub fn write_samples<E: Copy>(
  barrel: Cylinder,
  teeth: Ringing,
  spring: Seconds,
  peak: Size,
  write: concurrent fn(Size, [u8]) fails E,
  meanwhile: concurrent fn() -> Bool fails E,
) {
  mixers = cores_for(spring)
  with Passages = Playing { score: Score(barrel, spring) } {
    cores.each(if mixers == 1 { 1 } else { mixers + 1 }, core => {
      if core == mixers {
        while not Passages.has_ended() and meanwhile() {}
        return
      }

      var buffer = new_buffer()
      while not tasks.is_canceled() and Passages.next(teeth) is some(passage) {
        write_passage(passage, teeth, peak, edit buffer, write)
      }
    })
  }
}

// Does the same on one core, for a file that has to be written from start to end.
pub fn write_samples_in_order<E>(
  barrel: Cylinder,
  teeth: Ringing,
  spring: Seconds,
  peak: Size,
  write: fn([u8]) fails E,
) {
  var playing = Score(barrel, spring), buffer = new_buffer()
  while playing.next(teeth) is some(passage) {
    write_passage(passage, teeth, peak, edit buffer, (_, bytes) => write(bytes))
  }
}

fn new_buffer() -> List<u8> {
  List.filled(bytes_per_write + stretch_size * bytes_per_sample, u8(0))
}

fn write_passage<E>(
  passage: Passage,
  teeth: Ringing,
  peak: Size,
  edit buffer: [u8],
  write: fn(Size, [u8]) fails E,
) {
  gain = gain_for(peak)
  var mixing = Mixer(teeth, passage.plucks), samples = [i32(0); stretch_size]
  var at = header_size + passage.from * block_size * bytes_per_sample, filled = 0
  for start in passage.from..passage.to by stretch {
    mixing.go_to(start)
    mixing.mix(edit samples)
    encode(samples, gain, edit buffer[filled..filled + stretch_size * bytes_per_sample])
    filled += min(stretch, passage.to - start) * block_size * bytes_per_sample

    ready = bytes_per_write - at % bytes_per_write
    if filled >= ready {
      write(at, buffer[..ready])
      buffer.copy_items(ready, 0, filled - ready)
      (at, filled) = (at + ready, filled - ready)
    }
  }

  write(at, buffer[..filled])
}

fn gain_for(peak: Size) -> Size {
  if peak == 0 { 0 } else { (loudest_sample << gain_bits) / peak }
}

// No sample that's within the peak is scaled beyond 29,200, where 16 bits would clip at 32,767.
pub proof fn never_clips(sample: i32, peak: Size) {
  require -peak <= sample <= peak
  claim -29_200 <= scaled(sample, gain_for(peak)) <= 29_200
}

simd fn encode(samples: Samples, gain: Size, edit bytes: [u8]) {
  require bytes.size == stretch_size * bytes_per_sample

  // Vectors multiply 32-bit numbers much faster, and only a very faint sound needs a larger gain.
  narrow = i32.of(gain) else {
    for k in 0..stretch_size { store(edit bytes, k, i32(scaled(samples[k], gain))) }
    return
  }

  for at in 0..stretch_size by lanes {
    var row = [i32(0); lanes]
    for k in 0..lanes { row[k] = samples[at + k] }
    for k in 0..lanes { row[k] = i32(scaled(row[k], narrow)) }
    for k in 0..lanes { store(edit bytes, at + k, row[k]) }
  }
}

inline fn scaled(sample: i32, gain: Int) -> Int {
  (Int(sample) * gain + (1 << (gain_bits - 1))) >> gain_bits
}

inline fn store(edit bytes: [u8], index: Size, sample: i32) {
  bytes.store_le16(index * bytes_per_sample, u16.wrap(i16(sample)))
}
