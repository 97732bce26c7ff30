import test_tabs
import ./helpers {
  Change, choose_file, click_and_treat, figures, is_asking, make_change, offer_of_new_rat,
  open_game, open_with, save_in, saved_text, text_of, write_save,
}
import ./rules/helpers as rats { pearls_file }
import ./rules/save_format { Saved }

with test_tabs

test "each question says what will be lost" {
  tab = open_with(Saved { rat: :pearl })
  question = "dialog h2, dialog p"
  retirement = "Train a new rat?|"
    + "Pearl will retire with all that she has learned, and Pepper knows nothing yet."
  tab.click("New rat")
  expect text_of(tab, question) == retirement

  write_save(tab, save_in(:pantry_cross))
  tab.click("New rat")
  expect text_of(tab, question) == "{retirement} The tour will end, but the scrapbook stays."
  tab.click("Cancel")
  tab.click("Go home")
  expect text_of(tab, question)
    == "Go home now?|The tour will end here, and it won’t go in the scrapbook."
}

test "a new rat starts from nothing, but only once that's confirmed" {
  tab = open_game()
  click_and_treat(tab)
  tab.click("New rat")
  tab.press("t")
  tab.click("Cancel")
  expect figures(tab) == "Day 1 with Fig|30|19"
  tab.click("New rat")
  tab.click("Meet Biscuit")
  expect figures(tab) == "Day 1 with Biscuit|0|20"
}

test "an old question about retiring Fig can't erase the rat who has replaced her" {
  (first, second) = (open_game(), open_game())
  first.click("New rat")
  second.click("New rat")
  second.click("Meet Biscuit")
  click_and_treat(second, times: 3)
  if first.is_visible("Meet Biscuit") { first.click("Meet Biscuit") }
  expect figures(second) == "Day 1 with Biscuit|66|17"
}

test "no answer erases what another tab has saved since the question was asked" {
  (first, second) = (open_game(), open_game())
  first.click("New rat")
  expect offer_of_new_rat(first) == "Meet Biscuit"

  // After four new rats, the one in training is called Fig again.
  change = each(Change.all)
  for _ in 0..each(1, 4) { make_change(second, change) }
  saved = saved_text(second)
  if offer_of_new_rat(first) is some(label) { first.click(label) }
  expect saved_text(second) == saved
}

test "another tab's save withdraws the question" {
  (tab, other) = (open_game(), open_game())
  choose_file(tab, pearls_file)
  expect is_asking(tab)
  other.click("Treat")
  expect not is_asking(tab)
  for it in [tab, other] { expect figures(it) == "Day 1 with Fig|0|19" }
}

test "of two tabs that are asking, only the first yes counts" {
  (first, second) = (open_game(), open_game())
  choose_file(first, pearls_file)
  choose_file(second, pearls_file.replace("pearl", "pepper"))
  second.click("Load Pepper")
  expect not is_asking(first) and figures(first) == "Day 2 with Pepper|100|9"
}
