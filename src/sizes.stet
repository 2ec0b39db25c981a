// The sizes of a real cylinder and its holes. A Millimeters' `units` are micrometers.

pub type Millimeters = Decimal(3)

pub const min_diameter: Millimeters = 5
pub const max_diameter: Millimeters = 1000

pub type Diameter = Millimeters where min_diameter <= it <= max_diameter
pub type Spacing = Millimeters where 0.1 <= it <= 50
pub type Hole = Millimeters where 0.05 <= it <= 10
pub type Wall = Millimeters where 0.001 <= it <= 10
pub type Error = Millimeters where 0.001 <= it <= 1

pub const usual_wall: Wall = 0.1
pub const usual_error: Error = 0.02

pub data Sizes {
  diameter: Diameter,
  spacing: Spacing,  // between neighboring teeth's centers
  hole: Hole,        // the drill's diameter
  wall: Wall,        // the least metal between holes
  error: Error,      // how far a hole may land from its exact place
} where spacing >= least_spacing(hole, wall, error) and allows_hole(diameter, hole)

// A wide drill's mouth takes more of the curve than it does of the unrolled surface, where the wall
// is measured. Within a fifth of the diameter, that's under 0.7% more.
pub fn allows_hole(diameter: Diameter, hole: Hole) -> Bool { hole.units * 5 <= diameter.units }

// How many of the widest hole go across the cylinder. The two functions below are proved against
// `allows_hole`, so that keeps its own number.
const holes_across = 5

pub fn widest_hole(diameter: Diameter) -> Millimeters {
  claim every hole: Hole { (hole <= result) == allows_hole(diameter, hole) }

  diameter.div(holes_across, :down)
}

pub fn narrowest_diameter(hole: Hole) -> Millimeters {
  claim every diameter: Diameter { (diameter >= result) == allows_hole(diameter, hole) }

  max(min_diameter, hole * holes_across)
}

// How far apart two holes have to be, if each may land toward the other.
pub fn least_spacing(hole: Hole, wall: Wall, error: Error) -> Millimeters {
  hole + wall + error * 2
}

const pi_scale = 1_000_000_000_000_000_000
const scaled_pi = 3_141_592_653_589_793_238

pub fn Sizes.circumference(self) -> Millimeters {
  Millimeters.units(Int((i128(@diameter.units) * scaled_pi + pi_scale / 2) / pi_scale))
}

// The teeth are a spacing in from each end. `tooth` is an index into the comb.
pub fn Sizes.along(self, tooth: Size) -> Millimeters { @spacing * (tooth + 1) }
pub fn Sizes.length(self, teeth: Size) -> Millimeters { @spacing * (teeth + 1) }
