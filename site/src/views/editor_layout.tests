// What stays in view in the editor, at several sizes of window.
import test_tabs { BoundingBox, BrowserTab, becomes_true, css, open_tab, role }
import ../visiting { enter, type_range }

with test_tabs

test "notices don't cover the editor's buttons, however many there are" {
  set_time_limit(120s)
  (width, height) = each((1280, 720), (1024, 600), (360, 640))
  tab = open_tab("/")
  tab.resize(width, height)
  tab.set_storage_full(true)
  tab.click("Drop Pin fin array")
  for length in 1..=each(0, 6) { enter(tab, "Cost limit", "x".repeat(length)) }
  tab.press_in("Revise Twin heat pipes", "enter")
  for button in ["Delete", "Take back last revision", "Cancel", "Save"] {
    tab.focus(button)
    expect tab.has_text(css(".toasts"), "Dropped Pin fin array.")
    for notices in [css(".toasts"), css("#notices")] {
      expect not tab.bounding_box(notices).overlaps(tab.bounding_box(button))
    }
  }
}

fn is_inside(inner: BoundingBox, outer: BoundingBox) -> Bool {
  inner.x >= outer.x
    and inner.y >= outer.y
    and inner.x + inner.width <= outer.x + outer.width
    and inner.y + inner.height <= outer.y + outer.height
}

fn is_scrolled_into_view(tab: BrowserTab, target: Str) -> Bool {
  is_inside(tab.bounding_box(target), tab.bounding_box(css(".contents")))
}

test "the editor's buttons stay in view, while a long preview scrolls clear of them" {
  set_time_limit(120s)
  (width, height) = each((1280, 720), (360, 640), (640, 360))
  tab = open_tab("/")
  tab.resize(width, height)
  tab.click("Revise Twin heat pipes")
  expect tab.is_focused("Name")
  type_range(tab, "temperature", "74", "75")
  (frame, contents) = (tab.bounding_box(role(:dialog)), tab.bounding_box(css(".contents")))
  expect is_inside(frame, BoundingBox { x: 0.0, y: 0.0, width: F64(width), height: F64(height) })
  expect is_inside(contents, frame) and not tab.overflows_horizontally(css(".contents"))

  buttons = tab.bounding_boxes(css(".editor footer button"))
  expect buttons.size == 4
  expect buttons.all(it => is_inside(it, frame) and not it.overlaps(contents))
  expect is_inside(tab.bounding_box(css("#obstacle")), frame)

  expect not is_scrolled_into_view(tab, css(".effects"))
  tab.scroll_by(css(".contents"), 0.0, 2000.0)
  expect becomes_true(5s, () => is_scrolled_into_view(tab, css(".effects")))
  expect tab.bounding_boxes(css(".editor footer button")) == buttons
}

test "on a phone, a refused Save shows its reason, wherever the editor was scrolled to" {
  set_time_limit(120s)
  tab = open_tab("/")
  tab.resize(360, 640)
  tab.click("Revise Twin heat pipes")
  tab.type("Worst {each("temperature", "weight", "cost")}", "x")
  tab.scroll_by(css(".contents"), 0.0, each(-2000.0, 2000.0))
  tab.click("Save")
  expect is_scrolled_into_view(tab, css("form [role=alert]"))
}
