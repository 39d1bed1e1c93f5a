// The measurements that the layout's tests share.
import test_tabs { BoundingBox, BrowserTab, css }

pub fn is_inside(box: BoundingBox, outer: BoundingBox, margin: F64 = 0.0) -> Bool {
  outer.x + margin <= box.x
    and box.x + box.width <= outer.x + outer.width - margin
    and outer.y <= box.y
    and box.y + box.height <= outer.y + outer.height
}

pub fn is_in_window(box: BoundingBox, width: Int, height: Int) -> Bool {
  is_inside(box, BoundingBox { x: 0.0, y: 0.0, width: F64(width), height: F64(height) })
}

// Whether it can all be seen, and so hasn't been scrolled out of the window or out of its panel.
pub fn shows_in_panel(tab: BrowserTab, target: Str, width: Int, height: Int) -> Bool {
  box = tab.bounding_box(target)
  is_inside(box, tab.bounding_box(css(".panel"))) and is_in_window(box, width, height)
}

pub fn expect_no_button_covered(tab: BrowserTab) {
  buttons = tab.bounding_boxes(css("button"))
  for i, button in buttons { expect buttons[..i].filter(it => it.overlaps(button)) == [] }
}
