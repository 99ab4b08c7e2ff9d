// Compares the boxes that the page's parts take up.
import test_tabs { BoundingBox, BrowserTab, css }

pub fn window_of(width: Int, height: Int) -> BoundingBox {
  BoundingBox { x: 0.0, y: 0.0, width: F64(width), height: F64(height) }
}

pub fn is_inside(inner: BoundingBox, outer: BoundingBox) -> Bool {
  outer.x <= inner.x
    and inner.x + inner.width <= outer.x + outer.width
    and outer.y <= inner.y
    and inner.y + inner.height <= outer.y + outer.height
}

// The pixels between two boxes, across or down. It's negative if they overlap.
pub fn space_between(a: BoundingBox, b: BoundingBox) -> F64 {
  across = max(b.x - a.x - a.width, a.x - b.x - b.width)
  down = max(b.y - a.y - a.height, a.y - b.y - b.height)
  max(across, down)
}

// Each of the parts lies inside the whole, and none overlaps another.
pub fn expect_apart(tab: BrowserTab, whole: Str, parts: Str) {
  (outer, boxes) = (tab.bounding_box(css(whole)), tab.bounding_boxes(css(parts)))
  expect not tab.overflows_horizontally(css(whole))
  for k, box in boxes {
    expect is_inside(box, outer) and boxes[..k].all(other => not box.overlaps(other))
  }
}
