// The file that a rat is kept in.
import json { Json }
import ../troupe { Performer }
import ./moves { Trick }
import ./progress { Day, Progress, Treats, treats_add_up }
import ./training { Training }
import ./units { Percent }

const game_name = "The Rat's Grand Finale"

// No file of ours comes near this many bytes, so a larger one needn't be read to be refused.
pub const largest_size = 1_000_000

// No field has a default, so a file that lacks one is refused. There's no tour here, since loading
// one would let its shows be undone, or counted again.
pub data RatFile {
  game: Text,
  rat: Performer,
  day: Day,
  training: Training,
  click_value: Percent,
  pocket: Treats,
  props: List<Trick>,
  treats_given: Size,
}
  where game == game_name
    and Trick.all.all(trick => props.count(it => it == trick) <= 1)
    and treats_add_up(treats_given, day, pocket, none)

RatFile is Json { is_saved = true }

pub fn name(rat: Performer, day: Day) -> Text { "{rat.name}-day-{day}.json" }

pub fn write(rat: Performer, progress: Progress) -> Text {
  json.encode(RatFile {
    game: game_name,
    rat,
    day: progress.day,
    training: progress.training,
    click_value: progress.click_value,
    pocket: progress.pocket,
    props: Trick.all.filter(trick => progress.props.has(trick)),
    treats_given: progress.treats_given,
  })
}

pub fn read(text: Str) -> RatFile? { json.try_decode<RatFile>(text) }

pub fn RatFile.progress(self) -> Progress {
  // No file starts a tour, or takes her back to one.
  claim result.tour is none
  claim never panics

  Progress {
    training: @training,
    click_value: @click_value,
    pocket: @pocket,
    day: @day,
    props: @props,
    tour: none,
    treats_given: @treats_given,
  }
}

// Whatever is written can be read, and is the rat that it was made from, wherever she was.
pub proof fn keeps_her(rat: Performer, saved: Progress) {
  claim read(write(rat, saved)) is some(file)
    and file.rat == rat
    and file.progress().training == saved.training
    and file.progress().click_value == saved.click_value
    and file.progress().day == saved.day
    and file.progress().pocket == saved.pocket
    and file.progress().treats_given == saved.treats_given
    and every trick: Trick { file.progress().props.has(trick) == saved.props.has(trick) }
}
