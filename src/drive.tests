fn settled_speed(pull: Pull, load: Size) -> Speed {
  var speed: Speed = 0
  for _ in 0..3000 { speed = next_speed(speed, pull, load) }
  speed
}

test "the speed settles where the air's drag matches the spare pull" {
  pull = each(1_000_000, 800_000, 600_000)
  load = each(0, 100_000, 400_000)
  expected = (F64(pull - 150_000 - load) / 850_000.0).sqrt() * 1_000_000.0
  expect (F64(settled_speed(pull, load)) - expected).abs() < 200.0
}

test "a load that the spring can't lift stops it" {
  var speed: Speed = top_speed
  for _ in 0..1000 { speed = next_speed(speed, full_pull, 900_000) }
  expect speed == 0
}

test "the spring's curve" {
  expect [0, 50, 100, 101].map(unwound => spring_pull(unwound, 100)) == [1_000_000, 872_071, 0, 0]
}

// The same laws in floating point, in seconds and shares of the top speed.
fn plain_running_time(spring: F64) -> F64 {
  var speed = 0.0, unwound = 0.0, time = 0.0
  loop {
    share = unwound / spring

    // A short spring coasts past its end, where it's slack and doesn't push back.
    pull = if share < 1.0 { 1.0 - share / 4.0 - 0.75 * share.powi(8) } else { 0.0 }
    force = pull - 0.15 - 0.85 * speed * speed
    speed += force / 0.06 * 0.001
    if force <= 0.0 and speed < 0.02 { return time }
    unwound += speed * 0.001
    time += 0.001
  }
}

test "it winds down when a floating-point model does" {
  spring = each(1, 7, 60)
  var drive = Drive(spring), steps = 0
  while drive.step(0) { steps += 1 }
  expect (F64(steps) / 1000.0 - plain_running_time(F64(spring))).abs() < 0.005
}
