// A place in the window, in pixels.
pub data Point { x: F64, y: F64 }

// A click only has whole pixels, so the other events are rounded to match.
pub fn Point.new(x: F64, y: F64) -> Point { Point { x: x.floor(), y: y.floor() } }

pub fn Point.of(event: PointerEvent) -> Point { Point(event.client_x, event.client_y) }

pub fn Point.distance(self, other: Point) -> F64 { (@x - other.x).hypot(@y - other.y) }
