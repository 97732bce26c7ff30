// The towns, and how far through them she is.
import json { Json }
import ./bill { Bill }
import ./pay { Coins }

pub table Town   | title: Str       | bill: Bill {
  skirting_green | "Skirting Green" | :reach_tug
  pantry_cross   | "Pantry Cross"   | :turn_tug
  upper_attic    | "Upper Attic"    | :reach_turn_tug
  wainscot_royal | "Wainscot Royal" | :turn_reach_tug
}

Town is Json

pub const shows_per_town = 3
pub const most_coins = 60

// `takings` has the coins of every show that has been cued, in order.
pub type Tour { pub readonly town: Town, pub readonly takings: List<Coins> }
  // Each town behind her had exactly three shows, and this one has had no more than three.
  claim Int(@town) * 3 <= @takings.size <= Int(@town) * 3 + 3

pub Tour is Json

pub fn Tour.new() -> Tour {
  claim result.town == :skirting_green and result.takings.is_empty()

  Tour { town: :skirting_green, takings: [] }
}

// The number of this town's next show, from 1, unless it has had them all.
pub fn Tour.next_show(self) -> Int? {
  spec cued = @takings.size - Int(@town) * 3
  claim if cued == 3 { result is none } else { result == cued + 1 }

  played = @takings.size - Int(@town) * shows_per_town
  if played < shows_per_town { played + 1 } else { none }
}

pub fn Tour.next_town(self) -> Town? { Town.all.get(Int(@town) + 1) }

pub fn Tour.is_finished(self) -> Bool {
  claim result == (@takings.size == 12)

  @next_show() is none and @next_town() is none
}

pub fn Tour.takings_in(self, town: Town) -> List<Coins> {
  claim result.size == min(max(@takings.size - Int(town) * 3, 0), 3)
  claim every i in 0..result.size { result[i] == @takings[Int(town) * 3 + i] }

  first = min(Int(town) * shows_per_town, @takings.size)
  @takings[first..min(first + shows_per_town, @takings.size)]
}

pub fn Tour.coins_in(self, town: Town) -> Int { @takings_in(town).sum(coins => Int(coins)) }

pub fn Tour.total(self) -> Int { @takings.sum(coins => Int(coins)) }

pub fn Tour.count_show(edit self, coins: Coins) {
  require @next_show() is not none
  claim @takings == old @takings + [coins] and @town == old @town

  @takings.push(coins)
}

// The tour once she has moved on, or none if that takes her home.
pub fn Tour.onward(self) -> Tour? {
  require @next_show() is none
  claim (result is none) == (@town == :wainscot_royal)
  claim if result is some(next) {
    Int(next.town) == Int(@town) + 1 and next.takings == @takings
  }

  Tour { town: try @next_town(), takings: @takings }
}
