// `motion` panics if its numbers aren't what the proofs need, so these try all that a comb can ask.
test "every pitch has sound tables, at the shortest and the longest ring" {
  ring = each(1, 2, 80, 60_000)
  for tuned_to in 12..=pitch.highest {
    teeth = Ringing.of_teeth([Tooth { pitch: tuned_to, ring }], [true], 60_000, max_listed: 0)
    expect not teeth.modes_of_tooth[0].is_empty()
  }
}

test "any tooth dies away within one and a half times its ring" (tooth: Tooth, lift: Milliseconds) {
  teeth = Ringing.of_teeth([tooth], [true], lift)
  expect 0 < teeth.life(0, 1 << 50) <= tooth.ring * 3 / 2 + 1
}
