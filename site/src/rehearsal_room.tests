import test_tabs { BrowserTab, css, wait }
import ./helpers { click_and_treat, look_away, open_game, open_with, text_of, wait_to_see }
import ./rules/progress { Progress }
import ./rules/save_format { Saved }

with test_tabs

test "a click and then a treat raise the click's value, by button or by key" {
  tab = open_game()
  tab.click("Click")
  expect tab.is_visible("Now the treat!")
  expect tab.is_visible("Nothing. That click was only a noise to her.")
  tab.click("Treat")
  expect text_of(tab, "#click-value, #pocket") == "30|19"
  tab.press("c")
  tab.press("t")
  expect text_of(tab, "#click-value, #pocket") == "51|18"
  expect tab.count(css(".crumbs .eaten")) == 2
}

test "a treat that comes too late is only a snack, and the click loses value" {
  tab = open_game()
  click_and_treat(tab)
  tab.press("c")
  wait(3.3s)
  expect tab.is_visible("No treat came. Empty clicks wear out their meaning.")
  tab.press("t")
  expect tab.has_text(css(".news"), "A free snack")
  expect text_of(tab, "#click-value, #pocket") == "26|18"
}

test "the treat lies in the dish until she has eaten it" {
  tab = open_game()
  tab.press("t")
  expect tab.count(css("svg .treat")) == 1
  wait(2s)
  expect tab.count(css("svg .treat")) == 0
}

test "a click marks the action that the caption names" {
  tab = open_game()
  click_and_treat(tab, times: 3)
  wait_to_see(tab, "Closer than usual!")
  shown = text_of(tab, ".caption strong")
  wait(1s)
  tab.press("c")
  expect text_of(tab, ".caption small") == "Clicked"
  expect text_of(tab, "#last-click li:first-child b") == shown
  expect text_of(tab, "#last-click li:first-child strong") == "+66"

  // She began it up to a frame before it was seen.
  expect text_of(tab, "#last-click li:first-child small") is "1.0 s before" | "1.1 s before"
    | "1.2 s before"
}

test "the actions before the latest get half as much each" {
  tab = open_game()
  click_and_treat(tab, times: 3)
  wait(10s)
  wait_to_see(tab, "No closer")
  tab.press("c")
  expect tab.texts(css("#last-click strong"))[..3] == ["+66", "+33", "+16"]
}

test "an empty pocket gives nothing until the next day" {
  tab = open_game()
  for _ in 0..20 { tab.press("t") }
  expect tab.is_disabled("Treat")
  tab.press("c")
  tab.press("t")
  expect text_of(tab, "#click-value, #pocket") == "0|0"
  tab.click("Start day 2")
  expect text_of(tab, "#day, #pocket") == "Day 2 with Fig|20"
  tab.reload()
  expect text_of(tab, "#day, #pocket") == "Day 2 with Fig|20"
}

test "a pause stops the rat, the keys and the time that's left for a treat" {
  tab = open_game()
  tab.press("c")
  tab.press("p")
  frozen = tab.attribute(css(".rat"), "transform")
  wait(10s)
  tab.press("t")
  tab.press("c")
  expect tab.attribute(css(".rat"), "transform") == frozen and tab.is_disabled("Click")
  expect text_of(tab, "#click-value, #pocket") == "0|20"
  tab.click("Carry on")
  tab.press("t")
  expect text_of(tab, "#click-value, #pocket") == "30|19"
}

test "at the slow pace there's twice as long for a treat" {
  tab = open_game()
  tab.click("Slow")
  tab.press("c")
  wait(5.5s)
  expect tab.is_visible("Now the treat!")
  wait(1s)
  expect not tab.is_visible("Now the treat!")
}

test "the slow pace is no slower on a fast screen" {
  tab = open_game()
  tab.set_frame_rate(200)
  tab.click("Slow")
  tab.press("c")
  wait(6.5s)
  expect text_of(tab, ".news") == "No treat came. Empty clicks wear out their meaning."
}

test "a key that's held down gives one treat" {
  tab = open_game()
  tab.key_down("t")
  for _ in 0..3 { tab.key_repeat("t") }
  expect text_of(tab, "#pocket") == "19"
}

fn style_of(tab: BrowserTab, selector: Str) -> Text? { tab.attribute(css(selector), "style") }

test "each bar is as long as its figure" {
  tab = open_game()
  click_and_treat(tab, times: 3)
  wait_to_see(tab, "Closer than usual!")
  (_, some(closeness)) = text_of(tab, ".caption strong").cut(' ') else panic("it has no figure")
  expect style_of(tab, ".caption .bar span") == "width: {closeness};"
  expect style_of(tab, ".caption .bar i") == "left: 20%;"
  tab.press("c")
  expect style_of(tab, ".hands .bar span") == "width: 66%;"
  expect style_of(tab, "#last-click li:first-child .bar span") == "width: 66%;"
}

test "a second click with no treat between marks the action for less" {
  tab = open_game()
  click_and_treat(tab, times: 3)
  wait_to_see(tab, "No closer")
  tab.press("c")
  tab.press("c")
  expect text_of(tab, "#click-value, #last-click li:first-child strong") == "58|+58"
}

test "the game keeps its pace at any frame rate" {
  tab = open_game()
  tab.set_frame_rate(each(40, 60, 90, 140, 200, 300))
  wait(250ms)
  is_slow = each(false, true)
  if is_slow { tab.click("Slow") }
  tab.press("c")
  wait(900ms)

  // The game's clock can be a frame behind, which is less than 1% of the three seconds.
  left = if is_slow { 85 } else { 70 }
  expect [left, left + 1].any(percent => style_of(tab, ".countdown") == "width: {percent}%;")
}

test "a glance at another tab doesn't cost a click" {
  tab = open_game()
  click_and_treat(tab, times: 3)
  expect text_of(tab, "#click-value, #pocket") == "66|17"
  tab.press("c")
  look_away(tab, 1m)
  wait(900ms)
  tab.press("t")
  expect text_of(tab, "#click-value, #pocket") == "77|16"
}

test "however long the tab is hidden, each absence counts as a quarter of a second" {
  tab = open_game()
  tab.set_frame_rate(100)
  wait(250ms)
  (absence, times, is_slow) = (each(400ms, 2s, 1m, 24h), each(1, 3), each(false, true))
  if is_slow { tab.click("Slow") }
  tab.press("c")
  for _ in 0..times {
    look_away(tab, absence)
    wait(100ms)
  }

  left = (if is_slow { 6s } else { 3s }) - (250ms + 100ms) * times
  wait(left - 50ms)
  expect tab.is_visible("Now the treat!")
  wait(100ms)
  expect not tab.is_visible("Now the treat!")
}

test "a try that only equals her usual one is no closer, and one that's a point better glows" {
  set_time_limit(120s)
  tab = open_with(Saved { progress: Progress { click_value: 100, props: [:tug] } })
  var sights = Map<Text, (Text, Bool)>()
  while not (sights.has("Tug 20%") and sights.has("Tug 21%")) {
    wait(1s)
    glows = tab.count(css(".clicker.now")) == 1
    sights[text_of(tab, ".caption strong")] = (text_of(tab, ".caption small"), glows)
  }

  expect sights["Tug 20%"] == ("No closer", false)
  expect sights["Tug 21%"] == ("Closer than usual!", true)
}
