// Shows on tour, which count whatever is done with reloads and tabs.
import json
import random
import test_tabs { BrowserTab, becomes_true, css, wait }
import ./helpers {
  cue_show, ledger, make_change, open_game, open_with, read_save, save_in, saved_text,
  set_saved_text, text_of, wait_for_review, watch_show, write_save,
}
import ./rules/helpers as rats
import ./rules/progress { Progress }
import ./rules/save_format { Saved }
import ./rules/training { Training }

with test_tabs

// In Skirting Green, her shows can pay any of the four amounts.
fn erratic() -> Training {
  rats.master_with([
    (:cue, :trick(:reach), 20),
    (:cue, :trick(:tug), 5),
    (:cue, :quirk(:sniff), 14),
    (:after_reach, :trick(:tug), 60),
  ])
}

// She all but always reaches and then tugs.
fn sure() -> Training {
  rats.master_with([(:cue, :trick(:reach), 100), (:after_reach, :trick(:tug), 100)])
}

// The coins that the listed moves should pay, worked out from their marks alone.
fn worth_of_listed_moves(tab: BrowserTab, steps: Int) -> Int {
  marks = tab.texts(css("article li span"))
  others = marks.filter(mark => mark != "counts")
  if marks.size - others.size < steps { return 0 }
  if others.is_empty() { 5 } else if others.all(mark => mark == "distracted") { 3 } else { 1 }
}

test "a clean show is scored by the bill, and the review gives its coins and the reason" {
  tab = open_with(Saved {
    progress: Progress { training: rats.star_training(), day: 2, pocket: 9, treats_given: 31 },
  })

  tab.click("Go on tour")
  saved = read_save(tab)
  write_save(tab, Saved { progress: Progress { ..saved.progress, training: sure() } })

  for _ in 0..2 { tab.press("t") }
  expect text_of(tab, "#next-show, #total") == "Show 1 of 3 is next, and it counts.|0 of 60"
  tab.press_in("Open the show", "enter")
  expect text_of(tab, "#stakes") == "Show 1 of 3 in Skirting Green. It counts from your cue."
  tab.press("enter")
  wait_for_review(tab)
  expect text_of(tab, "#score, .won") == "Reach|Tug|2 of 2 steps in order"
  expect text_of(tab, "#pay") == "5 coins. She did the bill and nothing else."
  expect text_of(tab, "#cost") == "Trained in 3 days, on 33 treats."
  expect tab.is_visible("Fig takes 5 coins.") and tab.count(css(".confetti")) > 0
  expect ledger(tab) == "5 – – – – – – – – – – – = 5 of 60" and not tab.is_visible("Encore")

  tab.press_in("Back to rehearsal", "enter")
  for _ in 0..10 { tab.press("t") }
  for _ in 0..2 {
    tab.reload()
    expect text_of(tab, "#pocket") == "0" and not tab.is_visible("Travel to Pantry Cross")
    tab.click("Raise the curtain")
    tab.click("Give the cue")
  }

  tab.click("Back to rehearsal")
  expect not tab.is_visible("Open the show") and not tab.is_visible("Raise the curtain")
  tab.press_in("Travel to Pantry Cross", "enter")
  expect text_of(tab, "#day, #pocket, #town") == "Day 4 with Fig|12|Pantry Cross"
}

test "every show pays for the moves that are listed, and says why" {
  set_time_limit(120s)
  tab = open_game()
  var reviews = Set<Text>()
  for _ in 0..40 {
    if reviews.size == 4 { break }
    write_save(tab, save_in(:skirting_green, training: erratic()))
    cue_show(tab)
    at_cue = read_save(tab)
    wait_for_review(tab)
    coins = worth_of_listed_moves(tab, 2)
    expect text_of(tab, "#pay").starts_with("{coins} coin")
    expect text_of(tab, "#total") == "{coins} of 60" and at_cue.progress.tour?.total() == coins
    reviews.add(text_of(tab, "#pay"))
    tab.click("Back to rehearsal")
  }

  expect reviews == Set.of(
    [
      "5 coins. She did the bill and nothing else.",
      "3 coins. She completed the bill, but was distracted along the way.",
      "1 coin. She completed the bill, but with a stray trick or a superstition.",
      "0 coins. She didn’t complete the bill.",
    ].map(review => "{review}")
  )
}

test "a trick that the bill lacks is marked so, with every prop out whatever the rehearsal had" {
  tab = open_with(save_in(:skirting_green))
  tab.click("drum")
  watch_show(tab)
  expect text_of(tab, "article li span") == "not on the bill|counts|counts"
  expect tab.is_visible("Pearl takes 1 coin.")
}

test "a show's coins are hidden while she performs, and a reload or leaving can't undo them" {
  tab = open_with(save_in(:skirting_green, training: sure()))
  cue_show(tab)
  while text_of(tab, "#score") != "2 of 2 steps in order" {
    wait(400ms)
    expect ledger(tab) == "– – – – – – – – – – – – = 0 of 60" and tab.count(css("#pay")) == 0
  }

  if each(true, false) { tab.reload() } else { tab.click("Back to rehearsal") }
  for _ in 0..2 {
    expect ledger(tab) == "5 – – – – – – – – – – – = 5 of 60"
    expect text_of(tab, "#next-show") == "Show 2 of 3 is next, and it counts."
    tab.click("Open the show")
    wait(3s)
    tab.click("Back to rehearsal")
  }
}

test "a show that's waiting in two tabs can be cued in only one" {
  first = open_with(save_in(:skirting_green, takings: [3, 1], training: sure()))
  second = open_game()
  for tab in [first, second] { tab.click("Open the show") }
  first.click("Give the cue")
  expect not second.is_visible("Give the cue") and not second.is_visible("Open the show")
  wait_for_review(first)
  for tab in [first, second] { expect ledger(tab) == "3 1 5 – – – – – – – – – = 9 of 60" }
}

test "a tab that hasn't heard of a cue can neither count that show again nor undo it" {
  played = each(0, 2)
  tab = open_with(save_in(:skirting_green, takings: List.filled(played, 1), training: sure()))
  control = each("Give the cue", "Treat", "End the tour")
  if control == "Give the cue" { tab.click("Open the show") }
  if control == "End the tour" { tab.click("Go home") }
  cued = save_in(:skirting_green, takings: List.filled(played + 1, 1), training: sure())
  write_save(tab, cued, is_heard: false)
  tab.click(control)
  expect read_save(tab) == cued and text_of(tab, "#total") == "{played + 1} of 60"
  expect tab.count(css("#stakes")) == 0
}

test "a show that's waiting is drawn again if another tab trains her, and still costs nothing" {
  tab = open_with(save_in(:skirting_green))
  tab.click("Open the show anyway")
  write_save(tab, save_in(:skirting_green, training: sure()))
  expect read_save(tab).progress.tour?.takings.size == 0
  tab.click("Give the cue")
  wait_for_review(tab)
  expect text_of(tab, "article li b, #total") == "Reach 100%|Tug 100%|5 of 60"
}

type Meddling = teach | new_rat | go_home | travel | damage

test "a show that has been cued plays on as it was, whatever another tab does" {
  set_time_limit(120s)
  tab = open_with(save_in(:skirting_green, takings: [0, 0], training: sure()))
  cue_show(tab)
  expect becomes_true(1m, () => tab.is_visible("1 of 2 steps in order"))
  (other, meddling) = (open_game(), each(Meddling.all))
  match meddling {
    :teach => {
      for prop in ["drum", "bell", "safe"] { other.click(prop) }
      make_change(other, :teach)
      expect read_save(other).progress.training != sure()
    }
    :new_rat => make_change(other, :rat)
    :go_home => for label in ["Go home", "End the tour"] { other.click(label) }
    :travel => other.click("Move on")
    :damage => set_saved_text(other, "not json")
  }

  saved = saved_text(other)
  wait_for_review(tab)
  expect text_of(tab, "#day, .story h2, #cost")
    == "Day 5 with Pearl|Flawless Pearl cracks the safe!|Trained in 5 days, on 80 treats."
  expect tab.is_visible("Pearl takes 5 coins.")
  tab.click("Back to rehearsal")
  parts = "#day, #pocket, #town, #total, .chance"
  expect text_of(tab, parts) == text_of(other, parts)
  expect saved_text(tab) == saved
}

test "the tour goes on in the tab when nothing can be saved" {
  tab = open_with(save_in(:skirting_green, training: sure()))
  tab.set_storage_full(true)
  for _ in 0..3 {
    cue_show(tab)
    tab.click("Back to rehearsal")
  }

  expect tab.is_visible("Travel to Pantry Cross") and not tab.is_visible("Open the show")
}

test "a whole tour can be played by keyboard, and its entry agrees with each show's coins" {
  set_time_limit(120s)
  tab = open_with(Saved { progress: Progress { training: rats.star_training() } })
  tab.press_in("Go on tour", "enter")
  var coins = List<Int>()
  for road in ["to Pantry Cross", "to Upper Attic", "to Wainscot Royal", "home"] {
    for _ in 0..3 {
      expect not tab.is_visible("Travel {road}") and tab.count(css("#scrapbook td")) == 0
      tab.press_in(css(".open-show"), "enter")
      tab.press("enter")
      wait_for_review(tab)
      coins.push(worth_of_listed_moves(tab, if coins.size < 6 { 2 } else { 3 }))
      expect text_of(tab, "#total") == "{coins.sum()} of 60"
      tab.press_in("Back to rehearsal", "enter")
    }

    tab.press_in("Travel {road}", "enter")
  }

  towns = coins.chunks(3).map(town => "{town.sum()}").join("|")
  expect text_of(tab, "#day, #pocket, #scrapbook td")
    == "Day 6 with Fig|20|1. Fig|{towns}|{coins.sum()}"
}

test "pressing things at random on tour breaks nothing" {
  set_time_limit(120s)
  open_with(save_in(:wainscot_royal)).run_random_steps(60)
}

type Step = cue | open | leave | reload | treat | travel | watch

test "whatever two tabs do, each cue adds one result, and none ever changes" {
  set_time_limit(120s)
  tabs = [open_with(save_in(:skirting_green, takings: [3], training: erratic())), open_game()]
  var results: List<Int> = [3], town = 0, whim = random.new(each(0..12))
  while results.size < 9 {
    (tab, step) = (tabs[whim.below(2)], Step.all[whim.below(Step.all.size)])
    if step is :cue | :open and tab.count(css(".open-show")) == 1 { tab.click(css(".open-show")) }
    is_cued = step == :cue and tab.is_visible("Give the cue")
    match step {
      :cue if is_cued => tab.click("Give the cue")
      :leave if tab.is_visible("Back to rehearsal") => tab.click("Back to rehearsal")
      :reload => tab.reload()
      :treat => for key in ["c", "t"] { tab.press(key) }
      :travel if tab.is_visible("Move on") => {
        expect results.size == town * 3 + 3
        tab.click("Move on")
        town += 1
      }
      :watch => wait(1s)
      else => {}
    }

    tour = read_save(tab).progress.tour else panic("the tour has gone")
    saved = tour.takings.map(coins => Int(coins))
    if is_cued { results.push(saved.last() else panic("it wasn't counted")) }
    expect saved == results and Int(tour.town) == town and results.size <= town * 3 + 3
    for each_tab in tabs {
      if each_tab.count(css("#stakes")) == 0 {
        expect text_of(each_tab, "#total") == "{results.sum()} of 60"
      }
    }
  }
}
