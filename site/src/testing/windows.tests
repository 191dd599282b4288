// Measures where things lie in the window.
import test_tabs { BrowserTab, css }

// Whether something in a dialog lies wholly within it, and isn't scrolled out of sight.
pub fn is_in_view(tab: BrowserTab, part: Str, dialog: Str = "dialog") -> Bool {
  (frame, box) = (tab.bounding_box(css(dialog)), tab.bounding_box(css("{dialog} {part}")))
  box.y >= frame.y and box.y + box.height <= frame.y + frame.height
}

// Opens a dialog, and says whether its title shows with nothing above it to scroll back to. It's
// then scrolled to its end and closed.
pub fn opens_at_top(tab: BrowserTab, button: Str, dialog: Str) -> Bool {
  tab.click(button)
  title = css("{dialog} h3")
  if not is_in_view(tab, "h3", dialog: dialog) {
    tab.press("escape")
    return false
  }

  at_first = tab.bounding_boxes(css("{dialog} :is(h3, p)"))
  tab.scroll_by(title, 0.0, -3000.0)
  is_at_top = tab.bounding_boxes(css("{dialog} :is(h3, p)")) == at_first
  tab.scroll_by(title, 0.0, 3000.0)
  tab.press("escape")
  is_at_top
}

// The windows in which the notice is cut off, or lies over one of these.
pub fn windows_hiding(tab: BrowserTab, selector: Str) -> List<(Int, Int)> {
  var found = List<(Int, Int)>()
  for width in [320, 390, 568, 720, 801, 1024, 1920] {
    for height in [240, 390, 640, 1200] {
      tab.resize(width, height)
      box = tab.bounding_box(css(".notice"))
      is_in_view = box.x >= 0.0 and box.y >= 0.0 and box.x + box.width <= F64(width)
      if not is_in_view or tab.bounding_boxes(css(selector)).any(other => other.overlaps(box)) {
        found.push((width, height))
      }
    }
  }

  found
}
