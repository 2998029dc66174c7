test "only the clock has a fragility, and every example has a drop of 750 mm" {
  for example in all {
    expect example.object.fragility == if example == clock { some(60) } else { none }
    expect example.route.drop == 750
  }
}

test "the examples are unturned" { expect all.all(it => it.object.turn == :unturned) }
