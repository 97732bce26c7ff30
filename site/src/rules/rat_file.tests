import ./helpers { pearl_on_day_two, pearls_file, star_training, tour_in }
import ./tour { Town }
import ./travel

fn reloaded(progress: Progress) -> Progress {
  (read(write(:fig, progress)) else panic("it was refused")).progress()
}

test "a file has her name and day in its own name, and all of her inside" {
  expect name(:pearl, 2) == "pearl-day-2.json"
  expect write(:pearl, pearl_on_day_two()) == pearls_file
  expect read(pearls_file)?.rat == :pearl and read(pearls_file)?.progress() == pearl_on_day_two()
}

test "any rat's file is small, and has her as she was but at home" (progress: Progress) {
  loaded = reloaded(progress)
  expect write(:biscuit, progress).size < 400
  expect Set.of(loaded.props) == Set.of(progress.props)
  expect loaded == Progress { ..progress, tour: none, props: loaded.props }
}

test "a rat from any town keeps her pocket and her count of treats" {
  (day, pocket) = (each(2, 9, 1_000_000), each(0, 5, 12))
  earlier = each(0, 7, 8, 20)
  loaded = reloaded(Progress {
    day,
    pocket,
    tour: tour_in(each(Town.all)),
    treats_given: earlier + 12 - pocket,
  })

  expect loaded.tour is none and (loaded.day, loaded.pocket) == (day, pocket)
  expect loaded.treats_given == earlier + 12 - pocket
}

test "setting out and loading, over and over, adds no treat to her count" {
  var progress = Progress { training: star_training(), pocket: 17, treats_given: 3 }
  for day in 2..6 {
    progress = reloaded(travel.set_out(progress))
    expect (progress.day, progress.pocket, progress.treats_given) == (day, 12, 3)
  }
}

test "a file that's cut short anywhere is refused" {
  expect read(pearls_file[..each(0..pearls_file.size)]) is none
}

test "a file that lacks any field is refused" {
  field = each(
    "game",
    "rat",
    "day",
    "training",
    "skills",
    "habits",
    "click_value",
    "pocket",
    "props",
    "treats_given",
  )
  expect read(pearls_file.replace("\"{field}\"", `"other"`)) is none
}

test "other JSON is refused, even the browser's own save" {
  expect read(each("null", "[]", `{}`, `{"rat":"pearl","progress":{"day":2}}`, pearls_file + "}"))
    is none
}

test "each figure is taken at the ends of its range, and refused beyond them" {
  (was, taken, refused) = each(
    ("[64", "[100", "[101"),
    ("[64", "[0", "[-1"),
    ("[64", "[6", "[6.5"),
    ("[64,", "[1,", "["),
    ("78", "100", "101"),
    ("78", "0", "-1"),
    (`value":100`, `value":0`, `value":101`),
    (`pocket":9`, `pocket":1`, `pocket":-1`),
    (`day":2`, `day":1000000`, `day":1000001`),
    (`day":2`, `day":3`, `day":9223372036854775807`),
    (":31", ":31", ":32"),
    (":31", ":3", ":2"),
    (":31", ":30", ":9223372036854775807"),
    ("pearl", "pepper", "basil"),
    (`"reach"`, `"turn"`, `"hoop"`),
    (`"reach"`, `"turn","reach"`, `"tug"`),
    ("Rat's", "Rat's", "Cat's"),
  )
  expect read(pearls_file.replace(was, taken)) is not none
  expect read(pearls_file.replace(was, refused)) is none
}

test "a file with a tour written into it still loads at home" {
  tour = `,"tour":{"town":"skirting_green","takings":[5]}}`
  expect read(pearls_file[..pearls_file.size - 1] + tour)?.progress() == pearl_on_day_two()
}
