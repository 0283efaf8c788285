import overlays { Coordinate, Overlay, Point, Rect, Stack, popover }
import ./scene { in_color, nested }

test "a coordinate can't be NaN or infinite" {
  expect Coordinate.of(each(0.0 / 0.0, F64.infinity(), -F64.infinity())) is none
}

test "any finite number is a coordinate" {
  number = each(0.0, -0.5, 1e-300, F64.max_value(), -F64.max_value())
  expect Coordinate.of(number) == number
}

fn is_in(rect: Rect, point: Point) -> Bool {
  var stack = Stack.new()
  stack.open(Overlay { name: "popup", regions: [rect] })
  stack.layer_at(point) == :overlay("popup")
}

test "a rectangle covers just its own cells of a grid, and none unless its size is positive" {
  (left, top, width, height) = (each(-2, 1), each(-1, 2), each(-2..=3), each(-2..=3))
  rect = Rect(F64(left), F64(top), F64(width), F64(height))
  var cells = Set<(Int, Int)>()
  for column in 0..width {
    for row in 0..height { cells.add((left + column, top + row)) }
  }

  for x in -5..6 {
    for y in -5..6 {
      // These are the cell's top left corner, and a point that's nearly in the next cell.
      for offset in [0.0, 0.999] {
        expect is_in(rect, Point(F64(x) + offset, F64(y) + offset)) == cells.has((x, y))
      }
    }
  }
}

test "a rectangle still covers points when its far edges overflow" {
  most = F64.max_value()
  expect is_in(Rect(most / 2.0, most / 2.0, most, most), Point(most, most))
}

test "an overlay is where its latest regions are, up to their right and bottom edges" {
  var stack = nested(popover)
  stack.set_regions("color", [
    Rect(-10.0, 0.5, 10.0, 2.0),
    Rect(20.0, 20.0, 0.0, 9.0),
    Rect(40.0, 40.0, 1.0, 1.0),
  ])
  for point in [Point(-10.0, 0.5), Point(-0.1, 2.4), Point(40.5, 40.5)] {
    expect stack.layer_at(point) == :overlay("color")
  }

  for point in [
    in_color,
    Point(0.0, 1.0),
    Point(-5.0, 2.5),
    Point(-5.0, 0.4),
    Point(-10.1, 1.0),
    Point(20.0, 20.0),
  ] {
    expect stack.layer_at(point) == :page
  }
}
