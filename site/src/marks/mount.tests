import math { tau }
import ../geometry { distance, point, turn_by }

test "a quarter turn and a half turn are exact" {
  (turn, expected) = each(
    (point(1, 0), Dot { x: 130, y: 210 }),
    (point(0, 1), Dot { x: 90, y: 230 }),
    (point(-1, 0), Dot { x: 70, y: 190 }),
    (point(0, -1), Dot { x: 110, y: 170 }),
  )

  expect Mount(Axes { origin: point(10, 20), turn }).place(Dot { x: 30, y: 10 }) == expected
}

test "at any angle, a dot is put within a fifth of a unit of where the axes would put it" (
  x: i16,
  y: i16,
) {
  local = Dot { x, y }
  for degrees in 0..360 {
    axes = Axes { origin: point(512.34, 98.76), turn: turn_by(F64(degrees) / 360.0 * tau) }
    expect distance(Mount(axes).place(local).point(), axes.place(local.point())) < 0.2
  }
}
