fn circumference_of(diameter: Diameter) -> Millimeters {
  Sizes { diameter, spacing: 2, hole: 1, wall: usual_wall, error: usual_error }.circumference()
}

expect circumference_of(25) == 78.54 and circumference_of(25.4) == 79.796
expect circumference_of(5) == 15.708 and circumference_of(1000) == 3141.593

// π is between these two, so where both round to the answer, it does too.
test "every diameter's circumference is the nearest micrometer" {
  (below, above, scale) = (314_159_265_358_979, 314_159_265_358_980, 100_000_000_000_000)
  for diameter in 5000..=1_000_000 {
    around = circumference_of(Millimeters.units(diameter)).units
    expect diameter.mul_div(below, scale, :half_up) == around
    expect diameter.mul_div(above, scale, :half_up) == around
  }
}
