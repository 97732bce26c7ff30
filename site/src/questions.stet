// What the page asks before a step that can't be undone. Only one question is open at a time.
import widgets/dialog
import ./game
import ./rules/rat_file { RatFile }
import ./shows

pub type Question = new_rat | go_home | load(RatFile)

pub action ask(question: Question) {
  skip if running

  // The trainer may have opened a show while a file was being read.
  if shows.is_open { return }
  Wording { title, detail, accept } = wording(question)
  if await dialog.confirm(title, detail: detail, accept: accept, is_destructive: true) {
    match question {
      :new_rat => game.start_new_rat()
      :go_home => game.go_home()
      :load(file) => game.load(file)
    }
  }
}

pub fn withdraw() { ask.stop() }

data Wording { title: Text, detail: Text, accept: Text }

fn wording(question: Question) -> Wording {
  (rat, next) = (game.rat.title, game.rat.understudy().title)
  retires = "{rat} will retire with all that she has learned"
  tour_ends = if game.tour is none { "" } else { " The tour will end, but the scrapbook stays." }
  match question {
    :new_rat => Wording {
      title: "Train a new rat?",
      detail: "{retires}, and {next} knows nothing yet.{tour_ends}",
      accept: "Meet {next}",
    }
    :go_home => Wording {
      title: "Go home now?",
      detail: "The tour will end here, and it won’t go in the scrapbook.",
      accept: "End the tour",
    }
    :load(file) => Wording {
      title: "Replace {rat} with {file.rat.title}?",
      detail: "{retires}. You’ll carry on at home with {file.rat.title} from the file, "
        + "as she was on day {file.day}.{tour_ends}",
      accept: "Load {file.rat.title}",
    }
  }
}
