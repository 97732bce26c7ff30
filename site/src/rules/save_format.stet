// What the browser's save holds, and which texts are good ones.
import json { Json }
import ../troupe { Performer }
import ./moves { Trick }
import ./progress { Day, Progress, Treats, home_pocket_size, most_given, treats_add_up }
import ./scrapbook { Scrapbook }
import ./tour { Tour }
import ./training { Training }
import ./units { Percent }

pub data Saved {
  rat: Performer = :fig,
  progress: Progress = Progress {},
  scrapbook: Scrapbook = Scrapbook(),
}

// The same, as its text has it.
pub data Stored {
  rat: Performer = :fig,
  progress: StoredProgress = StoredProgress {},
  scrapbook: Scrapbook = Scrapbook(),
}

// The text doesn't count the treats that she was given, but how many more she could have had. Early
// saves lack that figure, and in those days she always had them all.
pub data StoredProgress {
  training: Training = Training(),
  click_value: Percent = 0,
  pocket: Treats = home_pocket_size,
  day: Day = 1,
  props: List<Trick> = [:turn, :reach, :tug],
  tour: Tour? = none,
  treats_unused: Size = 0,
} where treats_add_up(most_given(day, pocket, tour) - treats_unused, day, pocket, tour)

Stored is Json
StoredProgress is Json

pub fn Stored.new(contents: Saved) -> Stored {
  claim never panics

  Progress { training, click_value, pocket, day, props, tour, treats_given } = contents.progress
  treats_unused = most_given(day, pocket, tour) - treats_given
  Stored {
    rat: contents.rat,
    progress: StoredProgress { training, click_value, pocket, day, props, tour, treats_unused },
    scrapbook: contents.scrapbook,
  }
}

pub fn Stored.contents(self) -> Saved {
  claim never panics

  StoredProgress { training, click_value, pocket, day, props, tour, treats_unused } = @progress
  treats_given = most_given(day, pocket, tour) - treats_unused
  Saved {
    rat: @rat,
    progress: Progress { training, click_value, pocket, day, props, tour, treats_given },
    scrapbook: @scrapbook,
  }
}

// Nothing is lost or changed on the way from either form to the other.
pub proof fn forms_agree(contents: Saved, stored: Stored) {
  claim Stored(contents).contents() == contents
  claim Stored(stored.contents()) == stored
}

// What every version of the game has written, with no defaults to hide a part that has gone. A tour
// is left out at home, and is never null.
data RequiredParts { rat: Performer, progress: RequiredProgress }

data RequiredProgress {
  training: Training,
  click_value: Int,
  pocket: Int,
  day: Int,
  props: List<Trick>,
  tour: Tour?,
}

RequiredParts is Json
RequiredProgress is Json { null_is_none = false }

// A save is unreadable if it lacks one of those, or has a part that the game never writes.
pub fn Stored.read(text: Str) -> Stored? {
  _ = try json.try_decode<RequiredParts>(text)
  json.decode_strict<Stored>(text) catch _ { return none }
}
