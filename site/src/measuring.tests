// Where things are in the window.
import test_tabs { BoundingBox }

pub fn bottom(box: BoundingBox) -> F64 { box.y + box.height }

pub fn is_inside(box: BoundingBox, outer: BoundingBox) -> Bool {
  outer.x <= box.x
    and box.x + box.width <= outer.x + outer.width
    and outer.y <= box.y
    and bottom(box) <= bottom(outer)
}

pub fn window(width: Int, height: Int) -> BoundingBox {
  BoundingBox { x: 0.0, y: 0.0, width: F64(width), height: F64(height) }
}
