// What the browser's save holds, and which texts are good ones.
import json { Json }
import ../troupe { Performer }
import ./moves { Trick }
import ./progress { Progress }
import ./scrapbook { Scrapbook }
import ./tour { Tour }
import ./training { Training }

pub data Saved {
  rat: Performer = :fig,
  progress: Progress = Progress {},
  scrapbook: Scrapbook = Scrapbook(),
}

Saved is Json

// What every version of the game has written, with no defaults to hide a part that has gone. A tour
// is left out at home, and is never null.
data RequiredParts { rat: Performer, progress: RequiredProgress }

data RequiredProgress {
  training: Training,
  click_value: Int,
  pocket: Int,
  day: Int,
  props: List<Trick>,
  tour: Tour?,
}

RequiredParts is Json
RequiredProgress is Json { null_is_none = false }

// A save is unreadable if it lacks one of those, or has a part that the game never writes.
pub fn Saved.read(text: Str) -> Saved? {
  _ = try json.try_decode<RequiredParts>(text)
  json.decode_strict<Saved>(text) catch _ { return none }
}
