// The units in which the cylinder is measured.
//
// Until it's given sizes, a length around the cylinder is the time that it takes to pass the comb
// at the written tempo. There are two units for that, below. Only a real cylinder's sizes and holes
// are in millimeters, and a `circumference` is always one of those.

// Exact time, in which the pins are placed. A tick, a millisecond and a division each have a whole
// number of parts, so their size differs from tune to tune, and Turn gives it. Every `place` and
// `gap` is in parts, and so is a turn's `length`.
pub type Parts = Int where 0 <= it <= 1 << 60

// Time that's rounded down, in which the box is played and drawn. A pin's `at`, the cylinder's
// `period` and the movement's `position` are in nanoseconds.
pub type Nanoseconds = Int where 0 <= it <= 1 << 60
