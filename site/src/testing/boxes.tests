// Where the page's parts lie in the window.
import test_tabs { BoundingBox, BrowserTab, css }

fn bottom_of(box: BoundingBox) -> F64 { box.y + box.height }

fn right_of(box: BoundingBox) -> F64 { box.x + box.width }

pub fn is_within(inner: BoundingBox, outer: BoundingBox) -> Bool {
  inner.width > 0.0
    and inner.x >= outer.x
    and inner.y >= outer.y
    and right_of(inner) <= right_of(outer)
    and bottom_of(inner) <= bottom_of(outer)
}

// Each of these is wholly in the window, and none covers another.
pub fn expect_all_seen(tab: BrowserTab, selectors: Str) {
  (boxes, window) = (tab.bounding_boxes(css(selectors)), tab.bounding_box(css("canvas")))
  for k, box in boxes {
    expect is_within(box, window)
    expect boxes[..k].all(other => not other.overlaps(box))
  }
}
