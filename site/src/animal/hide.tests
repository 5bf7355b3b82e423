import ../geometry { point }

// It's a strip 100 long, which widens from 40 to 80.
fn wedge(roll: F64 = 0.0) -> Hide {
  ribs: List<Rib> = [
    Rib { start: point(0, 0), end: point(0, 40) },
    Rib { start: point(50, 0), end: point(50, 60) },
    Rib { start: point(100, 0), end: point(100, 80) },
  ]

  Hide { ribs, roll }
}

expect wedge().at(1.5, 0.5) == point(75, 35)
expect wedge().spot_under(point(10, 60)) is none
expect wedge().spot_under(point(110, 10)) is none
expect wedge().nearest_spot(point(25, -9)) == Spot { along: 0.5, across: 0 }
expect wedge().distance_to(point(25, -9)) == 9.0

test "a roll moves the middle of the skin, and not its edges" {
  rolled = wedge(roll: 0.4)
  expect [rolled.at(1, 0), rolled.at(1, 0.5), rolled.at(1, 1)]
    == [point(50, 0), point(50, 36), point(50, 60)]
}

test "the spot that's found under a point is at that point" (x: u8, y: u8) {
  hide = wedge(roll: each(-0.6, 0.0, 0.6))
  target = point(1.0 + F64(x) * 0.38, 1.0 + F64(y) * 0.15)
  expect hide.spot_under(target) is not none
  expect hide.distance_to(target) < 0.01
}
