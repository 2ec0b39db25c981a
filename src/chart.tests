import ./comb

test "a quarter of a turn is 90 degrees, even if a beat isn't a whole number of nanoseconds" {
  song = tune.parse("tempo 90\n- C4:3")
  var rows = ""
  write_csv(song, cylinder.pin(song, comb.parse("C4"), 80), piece => rows.add(piece))
  expect rows == "pin,tooth,pitch,degrees,beat,line\n1,1,C4,90.0000,2,2\n"
}
