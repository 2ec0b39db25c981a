// The command line. The comments on Options are what --help prints.

import cli
import ./comb { Milliseconds }
import ./drive { Seconds }
import ./failure { Failure }
import ./sizes { Sizes }
import ./turn { Divisions }

// Pins a music box's cylinder for a tune, and plays it until the spring runs down.
pub data Options {
  tune: cli.File,
  comb: cli.File,
  out: cli.File,              // the folder to write to
  lift: Milliseconds = 80,    // how long a pin lifts its tooth, at the written tempo
  spring: Seconds = 180,      // how long one winding would last, at the written tempo
  diameter: sizes.Diameter?,  // the cylinder's diameter, to fit the pins to it
  spacing: sizes.Spacing?,    // between neighboring teeth's centers
  hole: sizes.Hole?,          // the drill's diameter
  wall: sizes.Wall?,          // the least metal between holes, or 0.1
  error: sizes.Error?,        // how far a hole may land from its exact place, or 0.02
  divisions: Divisions?,      // how many stops the dividing head has, to put the pins on them
}

pub Options is cli.Cli {
  tune as "TUNE",
  comb as "COMB",
  out as "-o --out FOLDER",
  lift as "--lift MS",
  spring as "--spring SECONDS",
  diameter as "--diameter MM",
  spacing as "--spacing MM",
  hole as "--hole MM",
  wall as "--wall MM",
  error as "--error MM",
  divisions as "--divisions N"
}

// Returns none if no size was given.
pub fn Options.given_sizes(self) -> Sizes? {
  var missing = List<Text>()
  if @diameter is none { missing.push("--diameter") }
  if @spacing is none { missing.push("--spacing") }
  if @hole is none { missing.push("--hole") }
  if missing.size == 3 and @wall is none and @error is none { return none }
  (some(diameter), some(spacing), some(hole)) = (@diameter, @spacing, @hole)
    else fail Failure { exit_code: 2, message: "the sizes also need {missing.join(" and ")}" }

  (wall, error) = (@wall else sizes.usual_wall, @error else sizes.usual_error)
  (least, widest) = (sizes.least_spacing(hole, wall, error), sizes.widest_hole(diameter))
  var wrong = List<Text>()
  if hole > widest {
    wrong.push("--hole must be at most {widest}, which is a fifth of the diameter")
  }

  if spacing < least {
    wrong.push(
      "--spacing must be at least {least}, which is the hole, the wall and twice the error"
    )
  }

  if not wrong.is_empty() { fail Failure { exit_code: 2, message: wrong.join(", and ") } }
  Sizes { diameter, spacing, hole, wall, error }
}
