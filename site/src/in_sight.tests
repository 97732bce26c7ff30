// What's on the screen around a show, wherever the trainer had scrolled.
import test_tabs { BrowserTab, css, wait }
import ./helpers { open_with, read_save, save_in, text_of, wait_to_see }
import ./rules/helpers as rats
import ./rules/progress { Progress }
import ./rules/save_format { Saved }
import ./rules/tour { Town }

with test_tabs

// Scrolls until the target's middle is this far down the window, or as near as the page allows.
fn scroll_until(tab: BrowserTab, target: Str, y: F64) {
  tab.hover(target)
  box = tab.bounding_box(target)
  tab.scroll_by(target, 0.0, box.y + box.height / 2.0 - y)
}

fn is_in_sight(tab: BrowserTab, target: Str, height: Int) -> Bool {
  box = tab.bounding_box(target)
  box.y >= 0.0 and box.y + box.height <= F64(height)
}

test "on a phone, a show that's opened from the middle of the screen plays in sight" {
  tab = open_with(save_in(:skirting_green))
  tab.resize(390, 844)
  scroll_until(tab, "Open the show anyway", 422.0)
  tab.tap("Open the show anyway")
  for button in ["Give the cue", "Back to rehearsal"] {
    tab.tap(button)
    expect is_in_sight(tab, css(".stage"), 844)
  }
}

const screens = [(390, 844), (390, 664), (844, 390), (768, 954), (960, 900), (1000, 320)]

// She's at home if there's no town.
fn save_at(town: Town?) -> Saved { save_in(town else return Saved {}) }

fn open_on(contents: Saved, width: Int, height: Int) -> BrowserTab {
  tab = open_with(contents)
  tab.resize(width, height)
  tab
}

test "wherever the page was scrolled, each press around a show leaves the whole stage in sight" {
  set_time_limit(120s)
  town = each(none, some(Town.skirting_green), some(Town.wainscot_royal))
  (width, height) = each(screens)
  tab = open_on(save_at(town), width, height)
  for y in [30, height / 2, height - 30] {
    for button in [css(".open-show"), "Give the cue", "Back to rehearsal"] {
      scroll_until(tab, button, F64(y))
      tab.click(button)
      expect is_in_sight(tab, css(".stage"), height)
      if height == 844 and button == css(".open-show") {
        expect is_in_sight(tab, "Give the cue", height)
      }
    }
  }
}

test "so does a press by keyboard from the foot of the page, and an encore" {
  set_time_limit(120s)
  (width, height) = each((390, 664), (844, 390))
  tab = open_on(Saved { progress: Progress { training: rats.star_training() } }, width, height)
  for button in ["Open the show anyway", "Give the cue", "Encore", "Back to rehearsal"] {
    wait_to_see(tab, button)
    expect is_in_sight(tab, css(".stage"), height)
    tab.focus(button)
    tab.scroll_by(button, 0.0, 5000.0)
    tab.press("enter")
    expect is_in_sight(tab, css(".stage"), height)
  }
}

// Both presses are at one point of the screen, whatever has come to be there. It's near the
// target's right end, which is the side that "Treat" is on.
fn press_twice(tab: BrowserTab, target: Str, is_touch: Bool) {
  box = tab.bounding_box(target)
  (x, y) = (box.width * 0.7, box.height / 2.0)
  if is_touch {
    for _ in 0..2 {
      tab.finger_down(css("body"), box.x + x, box.y + y - tab.bounding_box(css("body")).y)
      tab.finger_up()
      wait(300ms)
    }
  } else {
    tab.point_at(target, x, y)
    tab.double_click(target)
  }
}

test "wherever the page was scrolled, a double tap opens or leaves a show and does no more" {
  set_time_limit(300s)
  (width, height) = each(screens[..5])
  contents = save_in(:wainscot_royal)
  tab = open_on(contents, width, height)

  // The cue's button and the clicker are over 50 pixels high, so no step passes over them.
  for y in 20..height - 20 by 50 {
    scroll_until(tab, css(".open-show"), F64(y))
    press_twice(tab, css(".open-show"), height == 664)
    expect text_of(tab, "#stakes").starts_with("Show 1 of 3") and tab.is_visible("Give the cue")
    scroll_until(tab, "Back to rehearsal", F64(y))
    press_twice(tab, "Back to rehearsal", height == 664)
    expect text_of(tab, "#next-show").starts_with("Show 1 of 3") and read_save(tab) == contents
  }
}
