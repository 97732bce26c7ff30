// The browser's save, as the page keeps, shares, loses and reads it.
import json
import test_tabs { BrowserTab, css, wait }
import ./helpers {
  alerts, choose_file, click_and_treat, erase_unread_text, figures, load_file, look_away,
  make_change, offer_of_new_rat, open_game, open_with, open_with_text, read_save, save_file,
  save_in, saved_text, set_saved_text, text_of, unread_text, watch_show, whole_save, write_save,
}
import ./rules/helpers as rats { book_of, pearl_on_day_two, pearls_file }
import ./rules/rat_file
import ./rules/scrapbook { Entry }

with test_tabs

const pearl = whole_save(`{"rat":"pearl","progress":{"click_value":80,"pocket":7,"day":3}}`)
const fresh_start = "Day 1 with Fig|0|20"
const loaded_pearl = "Day 2 with Pearl|100|9"

fn has_notice(tab: BrowserTab) -> Bool {
  shown = alerts(tab)
  if shown.is_empty() { return false }
  expect shown == ["Your saved rat couldn’t be read, so you’re starting afresh with Fig."]
  true
}

// Keeping her progress, and sharing it between tabs.

test "a reload keeps her progress, and doesn't excuse an unpaid click" {
  tab = open_game()
  click_and_treat(tab, times: 2)
  tab.reload()
  expect text_of(tab, "#click-value, #pocket") == "51|18"
  tab.press("c")
  tab.reload()
  expect text_of(tab, "#click-value, #pocket") == "44|18"
}

test "two tabs train the same rat" {
  first = open_game()
  second = open_game()
  click_and_treat(first)
  click_and_treat(second)
  expect text_of(first, "#click-value, #pocket") == "51|18"
}

test "a tab that has missed a save catches up with it, and doesn't save over it" {
  tab = open_with_text(whole_save(`{"progress":{"click_value":80,"pocket":0}}`))
  control = each("Click", "drum", "Start day 2", "Meet Biscuit")
  if control == "Meet Biscuit" { tab.click("New rat") }
  set_saved_text(tab, pearl, is_heard: false)
  tab.click(control)
  expect saved_text(tab) == pearl
  expect figures(tab) == "Day 3 with Pearl|80|7" and tab.is_checked("drum") and not has_notice(tab)
  tab.press("t")
  tab.reload()
  expect figures(tab) == "Day 3 with Pearl|80|6"
}

test "a tab that has missed a save catches up with it, and doesn't load over it" {
  tab = open_game()
  choose_file(tab, pearls_file)
  newer = Saved { rat: :biscuit, scrapbook: book_of([Entry { rat: :fig, towns: [15, 15, 7, 7] }]) }

  write_save(tab, newer, is_heard: false)
  tab.click("Load Pearl")
  expect read_save(tab) == newer and figures(tab) == "Day 1 with Biscuit|0|20"
  load_file(tab, pearls_file)
  expect figures(tab) == loaded_pearl and read_save(tab).scrapbook == newer.scrapbook
}

// When the browser refuses to save.

test "the game goes on when nothing can be saved" {
  tab = open_game()
  click_and_treat(tab)
  tab.set_storage_full(true)
  click_and_treat(tab)
  expect text_of(tab, "#click-value, #pocket") == "51|18"
  tab.click("New rat")
  tab.click("Meet Biscuit")
  expect figures(tab) == "Day 1 with Biscuit|0|20"
}

test "the fresh start goes on when nothing can be saved over the unreadable text" {
  tab = open_with_text(pearl)
  set_saved_text(tab, "not json")
  tab.set_storage_full(true)
  click_and_treat(tab)
  expect figures(tab) == "Day 1 with Fig|30|19"
  make_change(tab, :rat)
  expect figures(tab) == "Day 1 with Biscuit|0|20"
}

test "she loads even if the browser refuses to save her" {
  tab = open_with_text(each(rats.save_text(Saved { rat: :biscuit }), "not json"))
  tab.set_storage_full(true)
  load_file(tab, pearls_file)
  tab.press("t")
  expect figures(tab) == "Day 2 with Pearl|100|8" and tab.count(css(".lost-save")) == 0
}

// A lost save, and its notice.

test "an unreadable save is announced and kept, and training goes on under the notice" {
  old_text = whole_save(`{"rat":"pearl","progress":{"pocket":999}}`)
  tab = open_with_text(old_text)
  expect figures(tab) == fresh_start and has_notice(tab)
  click_and_treat(tab)
  expect figures(tab) == "Day 1 with Fig|30|19" and has_notice(tab)
  expect unread_text(tab) == old_text
  tab.reload()
  expect figures(tab) == "Day 1 with Fig|30|19" and not has_notice(tab)
}

test "a save that turns unreadable is announced too, and the keyboard dismisses the notice" {
  tab = open_game()
  expect not has_notice(tab)
  make_change(tab, :rat)
  expect figures(tab) == "Day 1 with Biscuit|0|20" and not has_notice(tab)
  set_saved_text(tab, "not json")
  expect figures(tab) == fresh_start and has_notice(tab)
  tab.press_in("Dismiss", each("enter", "space"))
  expect not has_notice(tab) and not tab.is_visible("Dismiss")
  tab.press("c")
  tab.press("t")
  expect figures(tab) == "Day 1 with Fig|30|19"
}

const damaged_saves: List<Text> = [
  "",
  "null",
  "[]",
  pearl[..40],
  pearl + "}",
  pearl.replace("pearl", "basil"),
  pearl.replace("80", "101"),
  pearl.replace("80", `"80"`),
  pearl.replace("7", "-1"),
  pearl.replace("3", "0"),
  whole_save(`{"progress":{"props":["hoop"]}}`),
  whole_save(`{"progress":{"training":{"skills":[20,20],"habits":[]}}}`),
]

type Screen = loading | rehearsal | pause | question | show

test "any damage to the save is announced, whatever is on the screen" {
  (text, screen) = (each(damaged_saves), each(Screen.all))
  tab = open_with_text(if screen == :loading { text } else { pearl })
  match screen {
    :loading | :rehearsal => {}
    :pause => tab.click("Pause")
    :question => tab.click("New rat")
    :show => tab.click("Open the show anyway")
  }

  expect has_notice(tab) == (screen == :loading)
  if screen != :loading { set_saved_text(tab, text) }
  expect has_notice(tab) and offer_of_new_rat(tab) is none
  if screen == :show { tab.click("Back to rehearsal") }
  expect figures(tab) == fresh_start and has_notice(tab)
  tab.click("drum")
  expect unread_text(tab) == text
  tab.reload()
  expect figures(tab) == fresh_start and not has_notice(tab)
}

type Event = treat | new_rat | damage | erase | restore | dismiss | look_away | reload

test "no rat goes without a word, and the notice stays until it's put away" (events: [Event; 8]) {
  set_time_limit(120s)
  tab = open_with_text(pearl)
  names: List<Text> = ["Fig", "Biscuit", "Pearl", "Pepper"]
  var turn = 2, pocket = 7, is_told = false
  for event in events {
    stored = saved_text(tab)
    match event {
      :treat if pocket > 0 => {
        tab.press("t")
        pocket -= 1
      }
      :new_rat => {
        make_change(tab, :rat)
        (turn, pocket) = ((turn + 1) % 4, 20)
      }
      :damage if stored != "not json" => {
        set_saved_text(tab, "not json")
        (turn, pocket, is_told) = (0, 20, true)
      }
      :erase if stored is not none => {
        set_saved_text(tab, none)
        (turn, pocket, is_told) = (0, 20, true)
      }
      :restore => {
        set_saved_text(tab, pearl)
        (turn, pocket) = (2, 7)
      }
      :dismiss if is_told => {
        tab.click("Dismiss")
        is_told = false
      }
      :look_away => look_away(tab, 1h)
      :reload => {
        tab.reload()
        is_told = stored == "not json"
      }
      else => {}
    }

    expect text_of(tab, "#day").ends_with(names[turn]) and text_of(tab, "#pocket") == "{pocket}"
    expect has_notice(tab) == is_told
  }
}

test "each open tab is told, and dismisses its own notice" {
  first = open_with_text(pearl)
  second = open_game()
  set_saved_text(first, "not json")
  first.click("Dismiss")
  click_and_treat(first)
  expect figures(second) == "Day 1 with Fig|30|19"
  expect has_notice(second) and not has_notice(first)
}

test "a tab that has missed the loss of its save says so at the next press" {
  tab = open_with_text(pearl)
  set_saved_text(tab, each(none, some("not json")), is_heard: false)
  tab.press("t")
  expect figures(tab) == fresh_start and has_notice(tab)
}

test "loading takes away this tab's notice of a lost save" {
  tab = open_with_text("not json")
  other = open_game()
  choose_file(tab, pearls_file)
  tab.click("Cancel")
  expect tab.count(css(".lost-save")) == 1
  load_file(tab, pearls_file)
  for _ in 0..2 {
    expect figures(tab) == loaded_pearl and alerts(tab).is_empty()
    tab.reload()
  }

  expect figures(other) == loaded_pearl and other.count(css(".lost-save")) == 1
  expect unread_text(tab) == "not json"
}

test "the notice leaves the stage and the clicker uncovered and in sight, even on a phone" {
  tab = open_with_text("not json")
  (width, height) = each((360, 640), (390, 800), (1280, 720))
  tab.resize(width, height)
  (notice, stage) = (tab.bounding_box(css(".lost-save")), tab.bounding_box(css(".stage")))
  clicker = tab.bounding_box(css(".clicker"))
  expect notice.y >= 0.0 and notice.y + notice.height <= stage.y
  expect stage.y + stage.height <= clicker.y and clicker.y + clicker.height <= F64(height)
  expect not tab.overflows_horizontally(css("html"))
  click_and_treat(tab)
  expect figures(tab) == "Day 1 with Fig|30|19" and has_notice(tab)
}

// Saving over a lost save.

test "a rat who's met again after her save was damaged is saved again" {
  tab = open_game()
  make_change(tab, :rat)
  set_saved_text(tab, "not json")
  expect figures(tab) == fresh_start and has_notice(tab)
  make_change(tab, :rat)
  tab.reload()
  expect figures(tab) == "Day 1 with Biscuit|0|20" and not has_notice(tab)
}

test "a rat who's loaded over her own damaged save is saved again, for every tab" {
  tab = open_with(Saved { rat: :pearl })
  other = open_game()
  click_and_treat(tab, times: 3)
  file = save_file(tab)
  set_saved_text(tab, "not json")
  load_file(tab, file)
  for it in [tab, other] { expect figures(it) == "Day 1 with Pearl|66|17" }
  tab.reload()
  expect figures(tab) == "Day 1 with Pearl|66|17" and alerts(tab).is_empty()
  other.click("Treat")
  for it in [tab, other] { expect figures(it) == "Day 1 with Pearl|66|16" }
}

type Press = treat | prop | new_rat | load_pearl | load_fig

// Makes the press on a fresh Fig, and gives what has to be saved after it.
fn press_on_fig(tab: BrowserTab, press: Press) -> Saved {
  match press {
    :treat => make_change(tab, :treat)
    :prop => make_change(tab, :prop)
    :new_rat => make_change(tab, :rat)
    :load_pearl => load_file(tab, pearls_file)
    :load_fig => load_file(tab, rat_file.write(:fig, Progress {}))
  }

  match press {
    :treat => Saved { progress: Progress { pocket: 19, treats_given: 1 } }
    :prop => Saved { progress: Progress { props: [:reach, :tug] } }
    :new_rat => Saved { rat: :biscuit }
    :load_pearl => Saved { rat: :pearl, progress: pearl_on_day_two() }
    :load_fig => Saved {}
  }
}

type Loss = damaged | damaged_while_closed | erased

test "whatever was saved and however it was lost, the next press in either tab saves what it shows" {
  set_time_limit(120s)
  tabs = [open_game(), open_game()]
  (earlier, loss) = (each(Press.all), each(Loss.all))
  for later in Press.all {
    set_saved_text(tabs[0], none)
    erase_unread_text(tabs[0])
    _ = press_on_fig(tabs[0], earlier)
    set_saved_text(tabs[0], if loss == :erased { none } else { some("not json") })
    if loss == :damaged_while_closed { tabs[0].reload() }
    expected = press_on_fig(tabs[Int(later) % 2], later)
    expect saved_text(tabs[0]) == rats.save_text(expected)
    expect (unread_text(tabs[0]) == "not json") == (loss != :erased)
    for tab in tabs {
      expect text_of(tab, "#day").ends_with(expected.rat.title)
      expect text_of(tab, "#pocket") == "{expected.progress.pocket}"
      expect tab.is_checked("drum") == expected.progress.props.has(:turn)
    }
  }
}

// Saves that this game wrote, today or in an earlier version.

test "the save counts the treats that went unused, and her file those that were given" {
  on_tour = `{"rat":"pearl","progress":{"training":{"skills":[100,100,100],`
    + `"habits":[[60,0,0,0,0,0,0],[0,0,70,0,0,0,0],[0,0,80,0,0,0,0]]},`
    + `"click_value":90,"pocket":7,"day":5,"props":["turn","tug"],`
    + `"tour":{"town":"pantry_cross","takings":[5,3,1,5]},"treats_unused":19},`
    + `"scrapbook":{"entries":[{"rat":"fig","towns":[15,9,9,9]}]}}`
  tab = open_with_text(on_tour)
  expect figures(tab) == "Day 5 with Pearl|90|7|Pantry Cross" and alerts(tab).is_empty()
  expect text_of(tab, "#total") == "14 of 60"

  tab.press("t")
  after_treat = on_tour.replace(`"pocket":7`, `"pocket":6`)
  file = save_file(tab)
  expect saved_text(tab) == after_treat and file.ends_with(`"treats_given":67}`)

  load_file(tab, file)
  expect saved_text(tab) == after_treat.replace(
    `"tour":{"town":"pantry_cross","takings":[5,3,1,5]},"treats_unused":19`,
    `"treats_unused":27`,
  )
  watch_show(tab)
  expect text_of(tab, "#cost") == "Trained in 5 days, on 67 treats."
}

test "a save made at home today opens with its scrapbook, and one from before tours with none" {
  progress = Progress {
    training: rats.star_training(),
    click_value: 80,
    pocket: 7,
    day: 3,
    treats_given: 53,
  }

  var contents = Saved { rat: :pearl, progress }
  has_book = each(false, true)
  if has_book {
    contents.scrapbook.add(Entry { rat: :fig, towns: [15, 9, 9, 9] })
  }

  later_parts = `,"treats_unused":0},"scrapbook":{"entries":[]}}`
  text = rats.save_text(contents).replace(later_parts, "}}")
  expect text.contains("scrapbook") == has_book
  tab = open_with_text(text)
  expect figures(tab) == "Day 3 with Pearl|80|7" and not has_notice(tab)
  tab.press("t")
  expect read_save(tab)
    == Saved { ..contents, progress: Progress { ..progress, pocket: 6, treats_given: 54 } }
}

test "a save from before there were tours opens at home, with an empty scrapbook" {
  tab = open_with_text(
    whole_save(`{"rat":"pearl","progress":{"click_value":80,"pocket":17,"day":3}}`)
  )
  expect text_of(tab, "#day, #pocket, #town") == "Day 3 with Pearl|17"
  expect tab.has_text(css("#scrapbook"), "No tours yet.")
}

test "a save from before the days had a limit still opens" {
  tab = open_with_text(
    `{"rat":"biscuit","progress":{"training":{"skills":[20,38,15],"habits":[[0,22,66,0,0,0,0],`
      + `[0,0,0,0,0,0,0],[0,0,0,0,0,0,0]]},"click_value":93,"pocket":16,"day":2,`
      + `"props":["reach","tug"]}}`
  )
  expect figures(tab) == "Day 2 with Biscuit|93|16" and not has_notice(tab)
  expect text_of(tab, ".skill, .chance") == "20%|11% likely|38%|29% likely|15%|29% likely"
  expect ["drum", "bell", "safe"].map(prop => tab.is_checked(prop)) == [false, true, true]
}

// Saves with a figure out of range, or at the end of it.

test "a save that breaks the rules gives a fresh start" {
  tab = open_game()
  click_and_treat(tab)
  set_saved_text(tab, whole_save(`{"progress": {"pocket": 999}}`))
  tab.reload()
  expect text_of(tab, "#click-value, #pocket") == "0|20"
}

test "a save from beyond the last day is unreadable" {
  tab = open_with_text(
    whole_save(
      each(`{"progress":{"day":9223372036854775807,"pocket":0}}`, `{"progress":{"day":1000001}}`)
    )
  )
  expect figures(tab) == fresh_start and has_notice(tab)
}

test "the last day comes round again, with a full pocket" {
  tab = open_with_text(whole_save(`{"progress":{"day":1000000,"pocket":0}}`))
  expect figures(tab) == "Day 1000000 with Fig|0|0" and not has_notice(tab)
  tab.click("Start day 1000000")
  expect figures(tab) == "Day 1000000 with Fig|0|20"
  tab.reload()
  expect figures(tab) == "Day 1000000 with Fig|0|20" and not has_notice(tab)
  watch_show(tab)
  expect text_of(tab, "#cost") == "Trained in 1,000,000 days, on 19,999,980 treats."
}

test "a day at home can be 8 treats short, but only with a pocket that a town could have left" {
  (pocket, unused, is_good) = each((12, 28, true), (12, 29, false), (13, 20, true), (13, 21, false))
  tab = open_with_text(
    whole_save(json.fill(`{"progress":{"day":2,"pocket":?,"treats_unused":?}}`, pocket, unused))
  )
  expect has_notice(tab) == not is_good
}

const touring = `{"progress":{"pocket":12,"day":3,"treats_unused":40,`
  + `"tour":{"town":"pantry_cross","takings":[5,3,1,0]}},`
  + `"scrapbook":{"entries":[{"rat":"fig","towns":[15,9,9,9]},{"rat":"pearl","towns":[8,8,8,8]}]}}`

test "a tour or a scrapbook that breaks the rules is unreadable" {
  entry = `{"rat":"pearl","towns":[8,8,8,8]}`
  (right, wrong) = each(
    ("12", "12"),
    ("12", "13"),
    ("40", "41"),
    ("40", "-1"),
    ("pantry_cross", "cellar"),
    ("[5,3,1,0]", "[5,3]"),
    ("[5,3,1,0]", "[5,3,1,0,0,0,0]"),
    ("[5,3,1,0]", "[5,3,1,4]"),
    ("[15,9,9,9]", "[16,9,9,9]"),
    ("[15,9,9,9]", "[0,9,9,9]"),
    (entry, [entry; 5].join(",")),
  )
  tab = open_with_text(whole_save(touring.replace(right, wrong)))
  expect has_notice(tab) == (right != wrong)
  expect text_of(tab, "#total") == if right == wrong { "9 of 60" } else { "" }
}

type Figure = day | pocket | click_value | skill | habit

fn save_with(figure: Figure, n: Int) -> Text {
  fields = match figure {
    :day | :pocket | :click_value => "\"{figure.name}\":{n}"
    :skill => training_with(n, 0)
    :habit => training_with(20, n)
  }

  whole_save("\{\"progress\":\{{fields}}}")
}

fn training_with(skill: Int, habit: Int) -> Text {
  (skills, habits) = (json.encode([skill; 3]), json.encode([[habit; 7]; 3]))
  "\"training\":\{\"skills\":{skills},\"habits\":{habits}}"
}

table allowed(figure: Figure) -> (Int, Int) {
  :day    => (1, 1_000_000)
  :pocket => (0, 20)
  else    => (0, 100)
}

test "with any figure at an extreme, a day and a show play out, and the new save can be read" {
  figure = each(Figure.all)
  (least, most) = allowed(figure)
  n = each(Int.max_value(), Int.min_value(), least - 1, least, most, most + 1)
  tab = open_with_text(save_with(figure, n))
  is_announced = has_notice(tab)
  wait(3s)
  tab.press("c")
  make_change(tab, :day)
  if not is_announced {
    watch_show(tab)
    tab.click("Back to rehearsal")
  }

  expect is_announced == not (least <= n <= most)
  shown = figures(tab)
  tab.reload()
  expect figures(tab) == shown and not has_notice(tab)
}

// Saves with the wrong parts.

test "one wrong letter in the name of a part is announced, and the text is kept" {
  good = rats.save_text(save_in(:pantry_cross, takings: [5, 3, 1, 5]))
  (right, wrong) = each(
    (`"rat"`, `"rbt"`),
    (`"progress"`, `"progresr"`),
    (`"training"`, `"trainimg"`),
    (`"tour"`, `"tous"`),
    (`"scrapbook"`, `"scrapbooj"`),
    (good[..], `{}`),
  )
  (text, is_open) = (good.replace(right, wrong), each(false, true))
  tab = open_with_text(if is_open { good } else { text })
  if is_open {
    expect text_of(tab, "#day, #total") == "Day 5 with Pearl|14 of 60" and not has_notice(tab)
    set_saved_text(tab, text)
  }

  expect figures(tab) == fresh_start and has_notice(tab)
  tab.press("t")
  expect unread_text(tab) == text
}

// The name and the value of each part, at every depth.
fn parts_of(node: json.Node) -> List<(Text, Text)> {
  var parts = List<(Text, Text)>()
  match node.value() {
    :object(members) => for member in members {
      parts.push((member.name, member.value.json()))
      parts.append(parts_of(member.value))
    }
    :list(items) => for item in items { parts.append(parts_of(item)) }
    else => {}
  }

  parts
}

type Slip = misspelled | missing | emptied | doubled | beside_a_stranger

test "a save opens only with the parts that the game writes, and all that it always has" {
  set_time_limit(120s)
  var contents = save_in(:pantry_cross, takings: [5, 3, 1, 5])
  contents.scrapbook.add(Entry { rat: :fig, towns: [15, 9, 9, 9] })
  (good, slip) = (rats.save_text(contents), each(Slip.all))
  parts = parts_of(json.parse(good).root())
  expect parts.size == 17
  tab = open_game()
  for (name, value) in parts {
    part = "\"{name}\":{value}"
    text = match slip {
      :misspelled => good.replace(part, "\"{name[1..]}\":{value}")
      :missing => good.replace("{part},", "").replace(",{part}", "").replace(part, "")
      :emptied => good.replace(part, "\"{name}\":null")
      :doubled => good.replace(part, "{part},{part}")
      :beside_a_stranger => good.replace(part, "{part},\"hat\":1")
    }

    set_saved_text(tab, good)
    set_saved_text(tab, text)
    is_good = slip == :missing and name is "tour" | "treats_unused" | "scrapbook"
    expect has_notice(tab) == not is_good
    town = if name == "tour" { "" } else { "|Pantry Cross" }
    expect figures(tab) == if is_good { "Day 5 with Pearl|100|12{town}" } else { fresh_start }
    if not is_good { tab.click("Dismiss") }
  }
}
