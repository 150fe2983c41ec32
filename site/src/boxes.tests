// How the page tests compare the boxes that they measure.
import test_tabs { BoundingBox }

pub fn right(box: BoundingBox) -> F64 { box.x + box.width }
pub fn bottom(box: BoundingBox) -> F64 { box.y + box.height }

pub fn is_level(one: BoundingBox, other: BoundingBox) -> Bool {
  (one.y + bottom(one) - other.y - bottom(other)).abs() / 2.0 < 1.0
}

pub fn is_plumb(one: BoundingBox, other: BoundingBox) -> Bool {
  (one.x + right(one) - other.x - right(other)).abs() / 2.0 < 1.0
}

pub fn is_within(inner: BoundingBox, outer: BoundingBox) -> Bool {
  outer.x <= inner.x
    and right(inner) <= right(outer)
    and outer.y <= inner.y
    and bottom(inner) <= bottom(outer)
}

pub fn is_in_window(box: BoundingBox, width: Int, height: Int) -> Bool {
  is_within(box, BoundingBox { x: 0.0, y: 0.0, width: F64(width), height: F64(height) })
}
