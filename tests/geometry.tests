import overlays { Coordinate, Overlay, Point, Rect, Stack }

test "a coordinate can't be NaN or infinite" {
  expect Coordinate.of(each(0.0 / 0.0, F64.infinity(), -F64.infinity())) is none
}

test "any finite number is a coordinate" {
  number = each(0.0, -0.5, 1e-300, F64.max_value(), -F64.max_value())
  expect Coordinate.of(number) == number
}

fn is_in(rect: Rect, point: Point) -> Bool {
  var stack = Stack.new()
  stack.open(Overlay { name: "popup", regions: [rect] })
  stack.layer_at(point) == :overlay("popup")
}

test "a rectangle covers just its own cells of a grid, and none unless its size is positive" {
  (left, top, width, height) = (each(-2, 1), each(-1, 2), each(-2..=3), each(-2..=3))
  rect = Rect(F64(left), F64(top), F64(width), F64(height))
  var cells = Set<(Int, Int)>()
  for column in 0..width {
    for row in 0..height { cells.add((left + column, top + row)) }
  }

  for x in -5..6 {
    for y in -5..6 {
      // These are the cell's top left corner, and a point that's nearly in the next cell.
      for offset in [0.0, 0.999] {
        expect is_in(rect, Point(F64(x) + offset, F64(y) + offset)) == cells.has((x, y))
      }
    }
  }
}

test "a rectangle still covers points when its far edges overflow" {
  most = F64.max_value()
  expect is_in(Rect(most / 2.0, most / 2.0, most, most), Point(most, most))
}
