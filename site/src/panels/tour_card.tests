// Setting out, a day in a town, and coming home.
import test_tabs { becomes_true, css }
import ../helpers {
  click_and_treat, figures, make_change, open_game, open_with, open_with_text, read_save, save_in,
  text_of,
}
import ../rules/helpers as rats
import ../rules/tour { Town }

with test_tabs

// It's as the page wrote it before there was a tour.
fn old_save(last_link: Int) -> Text {
  `{"rat":"pearl","progress":{"training":{"skills":[100,100,100],"habits":[[60,0,0,0,0,0,0],`
    + "[0,50,0,0,0,0,0],[0,0,{last_link},0,0,0,0]]},"
    + `"click_value":100,"pocket":9,"day":2,"props":["turn","reach","tug"]}}`
}

test "the tour is offered once every trick is mastered and both links are firm" {
  expect not open_game().is_visible("Go on tour")
  expect not open_with_text(old_save(49)).is_visible("Go on tour")
  expect open_with_text(old_save(50)).is_visible("Go on tour")
}

test "setting out starts a day of 12 treats, which nothing refills" {
  tab = open_with_text(old_save(50))
  expect becomes_true(1m, () => tab.count(css(".caption")) == 1)
  before = read_save(tab).progress.training
  tab.press("c")
  clicked = read_save(tab).progress.training
  tab.press_in("Go on tour", "enter")
  expect figures(tab) == "Day 3 with Pearl|88|12|Skirting Green" and tab.is_focused(css("#stage"))
  expect clicked != before and read_save(tab).progress.training == clicked
  expect tab.count(css(".crumbs span")) == 12 and not tab.is_visible("Go on tour")

  for _ in 0..13 { tab.press("t") }
  for _ in 0..2 {
    expect figures(tab) == "Day 3 with Pearl|88|0|Skirting Green"
    expect tab.is_visible("Your pocket is empty.") and not tab.screen().contains("Start day")
    tab.reload()
  }
}

test "the cards follow the bill, and every prop still has its switch" {
  training = rats.master_with([
    (:cue, :trick(:reach), 10),
    (:after_turn, :trick(:tug), 49),
    (:after_reach, :trick(:tug), 50),
    (:after_reach, :quirk(:hop), 15),
  ])

  // The tricks hold 16 tickets each and the quirks 44 in all, with 6 more for each point of habit.
  tab = open_with(save_in(:skirting_green, training: training))
  expect text_of(tab, "li.panel h2, .chance") == "1. Reach|50% likely|2. Tug|66% likely"
  expect text_of(tab, ".linked h2, .step-tug .superstition") == "2. Tug|Superstition: hops first"
  expect text_of(tab, ".left-out p, .blocked") == "The turn isn’t on this bill."
  tab.click("drum")
  expect read_save(tab).progress.props == [:reach, :tug]

  attic = open_with(save_in(:upper_attic, training: training))
  expect text_of(attic, "#bill") == "Town 3 of 4. The bill: reach, turn, tug."
  expect text_of(attic, "li.panel h2, .chance")
    == "1. Reach|50% likely|2. Turn|3% likely|3. Tug|80% likely"
  expect text_of(attic, ".step-turn .blocked") == "It has to link to the tug first."
  expect attic.count(css(".linked, .left-out")) == 0 and attic.count(css(".blocked")) == 1
}

test "going home asks first, and starts a day of 20 treats with the home routine" {
  tab = open_with(save_in(:pantry_cross))
  tab.press("t")
  tab.click("Go home")
  tab.click("Cancel")
  expect figures(tab) == "Day 5 with Pearl|100|11|Pantry Cross"
  tab.press_in("Go home", "enter")
  tab.press_in("End the tour", "enter")
  tab.reload()
  expect figures(tab) == "Day 6 with Pearl|100|20"
  expect text_of(tab, "li.panel h2") == "1. Turn|2. Reach|3. Tug"
}

test "a new rat starts at home" {
  tab = open_with(save_in(:upper_attic))
  make_change(tab, :rat)
  expect figures(tab) == "Day 1 with Pepper|0|20"
}

test "tabs share the tour, and another's save withdraws the question about going home" {
  first = open_with_text(old_save(50))
  first.click("Open the show")
  second = open_game()
  second.click("Go on tour")
  expect figures(first) == "Day 3 with Pearl|100|12|Skirting Green"
  first.click("Go home")
  expect first.is_visible("End the tour")
  click_and_treat(second)
  expect not first.is_visible("End the tour") and text_of(first, "#pocket") == "11"
}

test "each town has its own backdrop and poster, in rehearsal and in a show" {
  (town, poster) = each(
    (Town.skirting_green, "Skirting|Green|1. Reach|2. Tug"),
    (Town.pantry_cross, "Pantry|Cross|1. Turn|2. Tug"),
    (Town.upper_attic, "Upper|Attic|1. Reach|2. Turn|3. Tug"),
    (Town.wainscot_royal, "Wainscot|Royal|1. Turn|2. Reach|3. Tug"),
  )
  tab = open_with(save_in(town))
  for press in [css(".open-show"), "Back to rehearsal"] {
    tab.click(press)
    expect text_of(tab, ".poster text") == poster and tab.count(css(".cloth.{town.name}")) == 1
  }

  for label in ["Go home", "End the tour"] { tab.click(label) }
  expect tab.count(css(".poster, .cloth")) == 0
}
