// The random boxes that pinning.tests and fitting.tests share.
import sim

// Returns a crowded tune, its pins without sizes, and sizes that may or may not fit them.
fn any_box(divisions: Divisions?) -> (Tune, Cylinder, Sizes) {
  step = sim.one_of([20_160, 6720, 2880, 1 + Sim.below(20_160)])
  steps = 1 + Sim.below(sim.one_of([6, 60, 600]))
  starts = List.filled_by(1 + Sim.below(12), _ => Sim.below(steps)).sorted()
  song = Tune {
    tempo: sim.one_of([90, 120, 10_000, 1 + Sim.below(600)]),
    length: steps * step,
    notes: starts.map(start => tune.Note {
      pitch: 60 + Sim.below(2),
      start: start * step,
      line: 1,
    }),
  }

  teeth = List.filled_by(1 + Sim.below(4), _ => {
    comb.Tooth { pitch: 60 + Sim.below(2), recovery: 1 + Sim.below(sim.one_of([5, 500])) }
  })

  hole = 50 + Sim.below(sim.one_of([1000, 9951]))
  least = max(5000, 5 * hole)
  given = Sizes {
    diameter: Millimeters.units(least + Sim.below(sim.one_of([1000, 50_000, 1_000_001 - least]))),
    spacing: 50,
    hole: Millimeters.units(hole),
    wall: Millimeters.units(1 + Sim.below(sim.one_of([200, 10_000]))),
    error: Millimeters.units(1 + Sim.below(sim.one_of([30, 1000]))),
  }

  lift = 1 + Sim.below(100)
  (song, pin(song, teeth, lift, divisions), given)
}

fn any_divisions() -> Divisions { 2 + Sim.below(sim.one_of([6, 60, 1000])) }
