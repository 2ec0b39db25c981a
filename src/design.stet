// The cylinder that a maker has asked for, which every output describes.

import ./comb { Comb, Milliseconds }
import ./cylinder { Cylinder }
import ./sizes { Diameter, Sizes }
import ./surface { Surface }
import ./tune { Tune }
import ./turn { Divisions }

pub type Design {
  pub readonly song: Tune,
  pub readonly pinned: Cylinder,
  pub readonly fit: Fit?,  // if the maker gave sizes
}

// `smallest` is the least diameter at which size would cost no note, if there is one.
pub data Fit { face: Surface, smallest: Diameter? }

pub fn Design.new(
  take song: Tune,
  teeth: Comb,
  lift: Milliseconds,
  divisions: Divisions?,
  given_sizes: Sizes?,
) -> Design {
  unsized = cylinder.pin(song, teeth, lift, divisions)
  given = given_sizes else return Design { song, pinned: unsized, fit: none }
  fit = Fit { face: unsized.surface(given), smallest: cylinder.smallest_diameter(unsized, given) }
  pinned = cylinder.fit(song, unsized, given)
  Design { song, pinned, fit }
}
