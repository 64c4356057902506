// A rectangle of the picture. `x` is its middle. It's held by its foot, so one that's stood on
// another's top is clear of it, however the sums are rounded.
pub data Area { x: F64, bottom: F64, width: F64, height: F64 }

pub data Shift { right: F64 = 0.0, down: F64 = 0.0 }

pub fn Area.top(self) -> F64 { @bottom - @height }

// Two that only touch don't overlap.
pub fn Area.overlaps(self, other: Area) -> Bool {
  (@x - other.x).abs() < (@width + other.width) / 2.0
    and @bottom > other.top()
    and other.bottom > @top()
}

pub fn Area.moved(self, shift: Shift) -> Area {
  Area { ..self, x: @x + shift.right, bottom: @bottom + shift.down }
}
