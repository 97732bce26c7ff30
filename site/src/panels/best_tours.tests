import test_tabs { BrowserTab, css, wait }
import ../helpers {
  cue_show, ledger, make_change, open_game, open_with, read_save, save_in, text_of, watch_show,
}
import ../rules/helpers as rats { book_of }
import ../rules/pay { Coins }
import ../rules/save_format { Saved }

with test_tabs

fn lines(tab: BrowserTab) -> List<Text> {
  tab.texts(css("#scrapbook td")).chunks(6).map(cells => cells.join(" "))
}

const five_tours = [
  Entry { rat: :fig, towns: [15, 15, 15, 5] },
  Entry { rat: :fig, towns: [11, 11, 11, 11] },
  Entry { rat: :biscuit, towns: [10, 10, 10, 10] },
  Entry { rat: :pepper, towns: [15, 15, 10, 0] },
  Entry { rat: :fig, towns: [15, 15, 1, 0] },
]

const best_four: List<Text> = [
  "1. Fig 15 15 15 5 50",
  "2. Fig 11 11 11 11 44",
  "3. Biscuit 10 10 10 10 40",
  "4. Pepper 15 15 10 0 40",
]

// A clean twelfth show takes these to 40.
const eleven_shows: [Coins; 11] = [5, 5, 5, 5, 5, 1, 3, 3, 3, 0, 0]

test "a tour goes into the scrapbook once, at its twelfth cue, and stays there" {
  tab = open_with(Saved {
    ..save_in(:wainscot_royal, takings: eleven_shows),
    scrapbook: book_of(five_tours),
  })

  other = open_game()
  expect lines(tab) == best_four + ["5. Fig 15 15 1 0 31"]
  cue_show(tab)
  with_pearl = best_four + ["5. Pearl 15 11 9 5 40"]
  expect lines(other) == with_pearl and not tab.screen().contains("40")
  tab.reload()
  expect ledger(tab) == "5 5 5 5 5 1 3 3 3 0 0 5 = 40 of 60" and not tab.is_visible("Go home")
  tab.press_in("Travel home", "enter")
  expect text_of(tab, "#day, #pocket, #town") == "Day 6 with Pearl|20" and lines(tab) == with_pearl

  at_home = read_save(tab)
  watch_show(tab)
  expect tab.is_visible("Encore")
    and not tab.screen().contains("coin")
    and read_save(tab) == at_home
  tab.click("Back to rehearsal")
  make_change(tab, :rat)
  tab.reload()
  expect text_of(tab, "#day") == "Day 1 with Pepper" and lines(tab) == with_pearl
}

test "a tour that ends early is left out, even of an empty scrapbook" {
  tab = open_with(
    each(
      save_in(:pantry_cross, takings: [5, 5, 5, 5]),
      save_in(:wainscot_royal, takings: eleven_shows),
    )
  )
  if each(true, false) {
    for label in ["Go home", "End the tour"] { tab.click(label) }
  } else {
    make_change(tab, :rat)
  }

  expect tab.count(css("#town")) == 0 and lines(tab).is_empty()
  expect tab.has_text(css("#scrapbook"), "No tours yet.")
}

test "on a phone, the tables fit, and each journey ends with the stage and the clicker in sight" {
  set_time_limit(120s)
  saved = save_in(:upper_attic, takings: eleven_shows[..9])
  tab = open_with(Saved { ..saved, scrapbook: book_of(five_tours) })
  tab.resize(360, 640)
  for presses in ["Travel to Wainscot Royal", "Go home|End the tour", "Go on tour"] {
    for label in presses.split('|') { tab.click(label) }
    wait(1s)
    clicker = tab.bounding_box(css(".clicker"))
    expect tab.bounding_box(css(".stage")).y >= 0.0 and clicker.y + clicker.height <= 640.0
    expect not tab.overflows_horizontally(css("html"))
    expect not tab.overflows_horizontally(css("#scrapbook .tally"))
  }

  tab.click(css(".open-show"))
  stakes = tab.bounding_box(css("#stakes"))
  expect tab.bounding_box(css(".stage")).y >= 0.0 and stakes.y + stakes.height <= 640.0
  expect not tab.overflows_horizontally(css("html"))
}
