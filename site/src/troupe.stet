// The rats, who take turns. They differ only in name and coat.
import json { Json }

pub table Performer | title: Str {
  fig               | "Fig"
  biscuit           | "Biscuit"
  pearl             | "Pearl"
  pepper            | "Pepper"
}

Performer is Json

pub fn Performer.understudy(self) -> Performer {
  Performer.all[(Int(self) + 1) % Performer.all.size]
}

expect Performer.pepper.understudy() == :fig
