// Saving her to a file, and loading her from one.
import test_tabs { BrowserTab, becomes_true, css, wait }
import ../helpers {
  alerts, choose_file, cue_show, figures, is_asking, load_file, make_change, open_game, open_with,
  read_save, save_file, save_in, saved_text, text_of, wait_for_review, watch_show,
}
import ../rules/helpers as rats { book_of, pearl_on_day_two, pearls_file }
import ../rules/moves { Prompt, all_moves }
import ../rules/progress { Progress }
import ../rules/save_format { Saved }
import ../rules/scrapbook { Entry }
import ../rules/units { Percent }

with test_tabs

fn open_pearl() -> BrowserTab {
  open_with(Saved { rat: :pearl, progress: pearl_on_day_two() })
}

test "saving downloads her, changes nothing, and leaves her move fresh in her mind" {
  tab = open_pearl()
  expect becomes_true(1m, () => tab.count(css(".caption")) == 1)
  (screen, stored) = (tab.screen(), saved_text(tab))
  (move, place) = (text_of(tab, ".caption strong"), tab.attribute(css(".rat"), "transform"))
  tab.press_in("Save to a file", each("enter", "space"))
  expect tab.downloads().map(file => (file.name, file.text()))
    == [("pearl-day-2.json", pearls_file)]
  expect tab.screen() == screen and saved_text(tab) == stored
  expect tab.attribute(css(".rat"), "transform") == place
  wait(200ms)
  tab.press("c")
  expect tab.texts(css("#last-click b")).first() == move
}

test "a file doesn't excuse an unpaid click, which can still be paid in the game" {
  tab = open_pearl()
  tab.press("c")
  expect save_file(tab) == pearls_file.replace(`value":100`, `value":88`)
  tab.press("t")
  expect text_of(tab, "#click-value, .news") == "100|Click, then food. She connects the two."
}

test "the file has her as she is now, even if the browser has refused to save her" {
  tab = open_pearl()
  tab.set_storage_full(true)
  tab.press("t")
  expect save_file(tab) == pearls_file.replace(`:9,`, `:8,`).replace(":31", ":32")
}

test "files aren't offered during a show" {
  (tab, control) = (open_game(), each("Save to a file", "Load a rat"))
  expect tab.is_visible(control)
  tab.click("Open the show anyway")
  expect not tab.is_visible(control)
}

const pearl = "Day 2 with Pearl|100|9"

test "her file brings all of her to a browser that has never had the game" {
  file = save_file(open_pearl())
  tab = open_game(browser: "phone")
  expect becomes_true(1m, () => tab.count(css(".caption")) == 1)
  choose_file(tab, file)
  expect text_of(tab, "dialog h2, dialog p")
    == "Replace Fig with Pearl?|"
      + "Fig will retire with all that she has learned. "
      + "You’ll carry on at home with Pearl from the file, as she was on day 2."
  expect figures(tab) == "Day 1 with Fig|0|20" and saved_text(tab) is none

  tab.press_in("Load Pearl", "enter")
  expect figures(tab) == pearl and tab.is_focused(css("#stage"))
  expect read_save(tab) == Saved { rat: :pearl, progress: pearl_on_day_two() }
  expect text_of(tab, ".skill, .linked h2") == "64%|100%|3. Tug|100%"
  expect text_of(tab, ".step-turn .superstition") == "Superstition: sniffs first"
  expect ["drum", "bell", "safe"].map(prop => tab.is_checked(prop)) == [false, true, true]

  tab.press("c")
  expect tab.is_visible("Nothing. No action was fresh in her mind.")
  watch_show(tab)
  expect text_of(tab, "#cost") == "Trained in 2 days, on 31 treats."
}

test "the same file can be chosen again, and only a yes loads it" {
  (tab, other) = (open_game(), open_game())
  load_file(tab, pearls_file)
  for _ in 0..3 { tab.press("t") }
  tab.click("drum")
  choose_file(tab, pearls_file)
  if each(true, false) { tab.click("Cancel") } else { tab.press("escape") }
  expect figures(tab) == "Day 2 with Pearl|100|6" and tab.is_checked("drum") and not is_asking(tab)
  load_file(tab, pearls_file)
  for _ in 0..2 {
    for it in [tab, other] { expect figures(it) == pearl and not it.is_checked("drum") }
    tab.reload()
  }
}

test "the scrapbook stays with its browser" {
  file = save_file(open_with(Saved {
    rat: :pearl,
    progress: pearl_on_day_two(),
    scrapbook: book_of([Entry { rat: :fig, towns: [15, 15, 10, 10] }]),
  }))

  scrapbook = book_of([
    Entry { rat: :fig, towns: [15, 15, 7, 7] },
    Entry { rat: :fig, towns: [15, 15, 0, 1] },
  ])
  tab = open_with(Saved { rat: :biscuit, scrapbook })
  load_file(tab, file)
  for _ in 0..2 {
    expect figures(tab) == pearl and text_of(tab, "#scrapbook td:last-child") == "44|31"
    tab.reload()
  }
}

test "each bad file gets an alert and no question, and leaves her as she was" {
  tab = open_with(Saved { rat: :biscuit })
  tab.press("t")
  stored = saved_text(tab)
  bad_files: List<List<u8>> = [
    [],
    List.filled(5_000_000, u8(0xff)),
    List.filled(5_000, u8(0xff)),
    `{}`.bytes,
    pearls_file[..pearls_file.size / 2].bytes,
    pearls_file.replace("64", "101").bytes,
    pearls_file.replace(":31", ":9223372036854775807").bytes,
    "[".repeat(900_000).bytes,
  ]
  for file in bad_files {
    tab.reload()
    expect alerts(tab).is_empty() and figures(tab) == "Day 1 with Biscuit|0|19"
    choose_file(tab, file)
    expect alerts(tab) == ["That isn't a rat that I can load."] and not is_asking(tab)
    expect figures(tab) == "Day 1 with Biscuit|0|19" and saved_text(tab) == stored
  }

  choose_file(tab, `{}`)
  expect alerts(tab).size == 1
  load_file(tab, pearls_file)
  expect figures(tab) == pearl and alerts(tab).is_empty()
}

test "the alert about a bad file goes when a show is opened" {
  tab = open_game()
  choose_file(tab, `{}`)
  expect alerts(tab).size == 1
  for label in ["Open the show anyway", "Back to rehearsal"] { tab.click(label) }
  expect alerts(tab).is_empty()
}

test "a rat who's saved on tour loads at home, and ends the tour that was under way" {
  tab = open_with(save_in(:pantry_cross, takings: [5, 3, 1, 5]))
  for _ in 0..2 { tab.press("t") }
  file = save_file(tab)
  expect text_of(tab, "#town, #total") == "Pantry Cross|14 of 60"
  choose_file(tab, file)
  expect text_of(tab, "dialog p").ends_with("day 5. The tour will end, but the scrapbook stays.")
  tab.click("Load Pearl")
  tab.reload()
  expect figures(tab) == "Day 5 with Pearl|100|10" and tab.count(css("#town, #scrapbook td")) == 0
  expect read_save(tab).progress.training == rats.star_training() and tab.is_visible("Go on tour")
  watch_show(tab)
  expect text_of(tab, "#cost, #pay") == "Trained in 5 days, on 82 treats."
}

test "no file lets a show on tour be played again, or a tour go into the scrapbook twice" {
  tab = open_with(save_in(:wainscot_royal, takings: [3; 11]))
  file = save_file(tab)
  cue_show(tab)
  book = read_save(tab).scrapbook
  expect book.entries.size == 1

  // The twelfth show plays on, and is paid, while another tab loads her.
  other = open_game()
  load_file(other, file)
  wait_for_review(tab)
  expect tab.is_visible("Pearl takes {(book.entries[0].total() - 33).with_noun("coin", "coins")}.")
  tab.click("Back to rehearsal")
  cue_show(tab)
  expect read_save(tab).scrapbook == book and read_save(tab).progress.tour is none
}

test "the rats with the least and the greatest figures load, and can be read after a reload" {
  training =
    rats.master_with(Prompt.all.flat_map(prompt => all_moves.map(it => (prompt, it, Percent(100)))))
  progress = each(
    Progress { props: [] },
    Progress { training, click_value: 100, pocket: 0, day: 1_000_000, treats_given: 20_000_000 },
  )
  tab = open_with(Saved { rat: :pepper, progress })
  file = save_file(tab)
  make_change(tab, :rat)
  load_file(tab, file)
  tab.reload()
  expect read_save(tab) == Saved { rat: :pepper, progress }
  expect figures(tab) == "Day {progress.day} with Pepper|{progress.click_value}|{progress.pocket}"
}

test "on a phone, the controls and the alert are below the clicker, and loading shows the stage" {
  set_time_limit(120s)
  tab = open_game()
  tab.resize(360, 640)
  choose_file(tab, `{}`)
  (panel, clicker) = (tab.bounding_box(css("#her-file")), tab.bounding_box(css(".clicker")))
  expect panel.y > clicker.y + clicker.height and not tab.overflows_horizontally(css("html"))
  expect alerts(tab).size == 1

  tab.click("Save to a file")
  expect tab.bounding_box(css(".stage")).y < 0.0
  load_file(tab, pearls_file)
  wait(1s)
  in_sight = tab.bounding_box(css(".clicker"))
  expect tab.bounding_box(css(".stage")).y >= 0.0 and in_sight.y + in_sight.height <= 640.0
}

test "the keyboard reaches the file chooser, and leaving that without a file says nothing" {
  tab = open_pearl()
  tab.focus("Save to a file")
  tab.press("tab")
  expect tab.is_focused("Load a rat")
  tab.press(each("enter", "space"))
  expect alerts(tab).is_empty() and not is_asking(tab) and figures(tab) == pearl
}
