// What's on the screen around a show, wherever the trainer had scrolled.
import test_tabs { BrowserTab, css }
import ./helpers { open_saved, save_in }

with test_tabs

// Scrolls until the target's middle is this far down the window, or as near as the page allows.
fn scroll_until(tab: BrowserTab, target: Str, y: F64) {
  tab.hover(target)
  box = tab.bounding_box(target)
  tab.scroll_by(target, 0.0, box.y + box.height / 2.0 - y)
}

// Layout is in fractions of a pixel, and scrolling is in whole ones.
fn is_in_sight(tab: BrowserTab, target: Str, height: Int) -> Bool {
  box = tab.bounding_box(target)
  box.y > -1.0 and box.y + box.height < F64(height + 1)
}

test "on a phone, a show that's opened from the middle of the screen plays in sight" {
  tab = open_saved(save_in(:skirting_green))
  tab.resize(390, 844)
  scroll_until(tab, "Open the show anyway", 422.0)
  tab.tap("Open the show anyway")
  for button in ["Give the cue", "Back to rehearsal"] {
    tab.tap(button)
    expect is_in_sight(tab, css(".stage"), 844)
  }
}
