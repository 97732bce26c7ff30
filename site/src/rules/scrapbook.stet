// The best tours that have been finished.
import json { Json }
import ../troupe { Performer }

const most_entries = 5

pub type TownCoins = Int where 0 <= it <= 15

// `towns` has each town's coins, in the order of the tour.
pub data Entry { rat: Performer, towns: [TownCoins; 4] }
Entry is Json

pub fn Entry.total(self) -> Int { @towns[0] + @towns[1] + @towns[2] + @towns[3] }

pub type Scrapbook { pub readonly entries: List<Entry> }
  claim @entries.size <= 5
  // allow(slow-guard): The claim above keeps the list short.
  claim every later in 0..@entries.size {
    every earlier in 0..later { @entries[earlier].total() >= @entries[later].total() }
  }

pub Scrapbook is Json

pub fn Scrapbook.new() -> Scrapbook { Scrapbook { entries: [] } }

// Whether this is the earlier book with the entry put in once: after every tour that did as well,
// and ahead of the rest. Whatever then comes sixth is left out.
pub spec fn Scrapbook.has_added(self, entry: Entry, earlier: Scrapbook) -> Bool {
  before = earlier.entries
  @entries.size == min(before.size + 1, 5) and every i in 0..@entries.size {
    if i < before.size and before[i].total() >= entry.total() {
      @entries[i] == before[i]
    } else if i == 0 or before[i - 1].total() >= entry.total() {
      @entries[i] == entry
    } else {
      @entries[i] == before[i - 1]
    }
  }
}

pub fn Scrapbook.add(edit self, entry: Entry) {
  claim @has_added(entry, old self)

  // A tour is only ever pushed out by a better one.
  claim every kept in old @entries { @entries.has(kept) or kept.total() < entry.total() }

  place = @entries.find_where(it => it.total() < entry.total()) else @entries.size
  @entries.insert(place, entry)
  @entries.truncate(most_entries)
}
