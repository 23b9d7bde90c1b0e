// How the page tests ask what lies over what, and in which windows.
import test_tabs { BoundingBox, BrowserTab, css }

// Phones, upright and on their sides, tablets, and windows from tall to wide.
pub const windows = [
  (320, 568), (375, 553), (390, 664), (412, 839), (568, 320), (667, 331), (844, 390), (600, 600),
  (683, 650), (750, 600), (760, 600), (768, 954), (900, 800), (960, 500), (1024, 698), (1280, 1000),
  (1920, 950),
]

// Tries each of those windows, and returns the ones in which something is wrong.
pub fn windows_where(tab: BrowserTab, is_wrong: fn() -> Bool) -> List<(Int, Int)> {
  var found = List<(Int, Int)>()
  for (width, height) in windows {
    tab.resize(width, height)
    if is_wrong() { found.push((width, height)) }
  }

  found
}

pub fn boxes(tab: BrowserTab, selector: Str) -> List<BoundingBox> {
  tab.bounding_boxes(css(selector))
}

// Each ✕, dial and scale, where it is now.
pub fn marks(tab: BrowserTab) -> List<BoundingBox> { boxes(tab, ".misfit, .countdown, .scale") }

// Anywhere that a mark or a scale could be, which is all across the stage from the top row down.
pub fn mark_area(tab: BrowserTab) -> BoundingBox {
  scene = tab.bounding_box(css(".scene"))
  unit = min(scene.width, scene.height) / 660.0
  (x, y) = (scene.x + scene.width / 2.0, scene.y + scene.height / 2.0 + 210.0 * unit)
  BoundingBox {
    x: x - 330.0 * unit,
    y: y - 415.0 * unit,
    width: 660.0 * unit,
    height: 451.0 * unit,
  }
}

// Whether anything that this selector matches lies over any of these.
pub fn covers(tab: BrowserTab, selector: Str, covered: [BoundingBox]) -> Bool {
  boxes(tab, selector).any(cover => covered.any(box => cover.overlaps(box)))
}

pub fn any_two_overlap(all: [BoundingBox]) -> Bool {
  for i, box in all {
    if all[..i].any(other => other.overlaps(box)) { return true }
  }

  false
}

pub fn is_within(box: BoundingBox, frame: BoundingBox, margin: F64 = 0.0) -> Bool {
  // Boxes are measured in fractions of a pixel, and drawn in whole ones.
  slack = 0.5 - margin
  box.x >= frame.x - slack
    and box.y >= frame.y - slack
    and box.x + box.width <= frame.x + frame.width + slack
    and box.y + box.height <= frame.y + frame.height + slack
}
