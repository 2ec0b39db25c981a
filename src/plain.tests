// The plain version of the sound, which steps every audible mode in every millisecond. The program
// has to give exactly its samples. It shares no code or constant with the mixer, on purpose.

import math { tau }
import sim
import ./comb { Milliseconds, Tooth }
import ./cylinder { Cylinder }
import ./drive { Seconds }
import ./movement { Movement }
import ./pitch
import ./tune { Note, Tune }

data Motion { sines: List<Int>, cosines: List<Int>, turn_re: Int, turn_im: Int }

data Mode {
  tooth: Size,
  free: Motion,
  damped: Motion,
  plucked_re: Int,
  re: Int = 0,
  im: Int = 0,
  is_damped: Bool = false,
  is_audible: Bool = false,
}

fn fixed(fraction: F64, bits: Int) -> Int {
  (fraction * F64(1 << bits)).round().to_int() else panic("a fraction is from -1 to 1")
}

fn motion(hertz: F64, ring: F64) -> Motion {
  angle = tau * hertz / 48_000.0
  fade = F64(0.001).pow(1.0 / (ring * 48.0))
  sizes = List.filled_by(48, k => fade.powi(k) * (1.0 - 1.0 / 32_768.0))
  Motion {
    sines: List.filled_by(48, k => fixed(sizes[k] * (angle * F64(k)).sin(), 15)),
    cosines: List.filled_by(48, k => fixed(sizes[k] * (angle * F64(k)).cos(), 15)),
    turn_re: fixed(fade.powi(48) * (angle * 48.0).cos(), 30),
    turn_im: fixed(fade.powi(48) * (angle * 48.0).sin(), 30),
  }
}

fn modes_of(teeth: [Tooth], lift: Milliseconds) -> List<Mode> {
  var modes = List<Mode>()
  for index, tooth in teeth {
    for (ratio, level, faster) in [(1.0, 0.75, 1.0), (6.267, 0.2, 5.0), (17.55, 0.05, 20.0)] {
      hertz = pitch.hertz(tooth.pitch) * ratio
      if hertz > 20_000.0 { break }
      ring = F64(tooth.ring) / faster
      modes.push(Mode {
        tooth: index,
        free: motion(hertz, ring),
        damped: motion(hertz, min(ring, F64(lift))),
        plucked_re: fixed(level, 30),
      })
    }
  }

  modes
}

fn add_millisecond(edit modes: [Mode], edit samples: List<Int>) {
  var block = [0; 48]
  for edit mode in modes {
    if not mode.is_audible { continue }
    moving = if mode.is_damped { mode.damped } else { mode.free }
    for k in 0..48 {
      block[k] += ((mode.re >> 15) * moving.sines[k] + (mode.im >> 15) * moving.cosines[k]) >> 10
    }

    re = (mode.re * moving.turn_re - mode.im * moving.turn_im) >> 30
    im = (mode.re * moving.turn_im + mode.im * moving.turn_re) >> 30
    (mode.re, mode.im, mode.is_audible) = (re, im, re * re + im * im >= 1 << 30)
  }

  samples.extend(block)
}

// Returns one winding's samples, before they're scaled to 16 bits.
pub fn mixed(barrel: Cylinder, spring: Seconds) -> List<Int> {
  var turning = Movement(barrel, spring), modes = modes_of(barrel.comb, barrel.lift)
  var samples = List<Int>()
  loop {
    // A tooth is damped by where the cylinder is, whether or not it goes any further.
    for pin in barrel.pins {
      if not pin.at <= turning.position < pin.at + barrel.lift * 1_000_000 { continue }
      for edit mode in modes {
        if mode.tooth == pin.tooth { mode.is_damped = true }
      }
    }

    plucked = turning.step() else break
    for pin in barrel.pins[plucked.from..plucked.to] {
      for edit mode in modes {
        if mode.tooth != pin.tooth { continue }
        (mode.re, mode.im, mode.is_damped, mode.is_audible) = (mode.plucked_re, 0, false, true)
      }
    }

    add_millisecond(edit modes, edit samples)
  }

  while modes.any(mode => mode.is_audible) { add_millisecond(edit modes, edit samples) }
  samples
}

pub fn peak(samples: [Int]) -> Int { samples.map(sample => sample.abs()).max() else 0 }

// Returns the samples as they are in the WAV file.
pub fn scaled(samples: [Int]) -> List<Int> {
  loudest = peak(samples)
  gain = if loudest == 0 { 0 } else { (29_200 << 32) / loudest }
  samples.map(sample => (sample * gain + (1 << 31)) >> 32)
}

// Returns a crowded little cylinder. It favors unisons, the ends of the range, teeth that are
// plucked again as they ring, and loads that stop the box with a tooth lifted.
pub fn any_cylinder() -> Cylinder {
  pitches = List.filled_by(1 + Sim.below(4), _ => sim.one_of([12, 131, 12 + Sim.below(120)]))
  teeth = List.filled_by(1 + Sim.below(7), _ => Tooth {
    pitch: pitches[Sim.below(pitches.size)],
    recovery: 1 + Sim.below(sim.one_of([1, 100])),
    ring: 1 + Sim.below(sim.one_of([3, 100, 900])),
    load: Sim.below(sim.one_of([1, 10, 101])),
  })

  notes = List.filled_by(Sim.below(24), _ => Note {
    pitch: pitches[Sim.below(pitches.size)],
    start: Sim.below(sim.one_of([2, 200])) * 500,
    line: 1,
  })

  song = Tune { tempo: 600, notes: notes.sorted_by(note => note.start) }
  cylinder.pin(song, teeth, 1 + Sim.below(sim.one_of([1, 40, 300])))
}
