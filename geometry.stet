// Positions on the screen, in whatever unit the caller uses for all of them.

part of overlays

// A NaN would be outside everything, and so would dismiss overlays that the user never left.
pub type Coordinate = F64 where it.is_finite()

pub data Point { x: Coordinate, y: Coordinate }

// Covers its left and top edges but not the other two, so neighbors don't overlap. It covers
// nothing unless its width and height are positive.
pub data Rect { x: Coordinate, y: Coordinate, width: Coordinate, height: Coordinate }

claim every point: Point { point.x.is_finite() and point.y.is_finite() }

claim every rect: Rect {
  rect.x.is_finite() and rect.y.is_finite() and rect.width.is_finite() and rect.height.is_finite()
}

pub fn Point.new(x: Coordinate, y: Coordinate) -> Point { Point { x, y } }

pub fn Rect.new(x: Coordinate, y: Coordinate, width: Coordinate, height: Coordinate) -> Rect {
  Rect { x, y, width, height }
}

fn Rect.covers(self, point: Point) -> Bool {
  @x <= point.x < @x + @width and @y <= point.y < @y + @height
}

fn covers(regions: [Rect], point: Point) -> Bool { regions.any(rect => rect.covers(point)) }
