// What a show on tour earns.
import ./bill { Bill }
import ./show { Mark }

pub type Coins = Int where it is 0 | 1 | 3 | 5

pub table Pay | coins: Coins | reason: Str {
  flawless    | 5            | "She did the bill and nothing else."
  distracted  | 3            | "She completed the bill, but was distracted along the way."
  untidy      | 1            | "She completed the bill, but with a stray trick or a superstition."
  incomplete  | 0            | "She didn’t complete the bill."
}

pub fn for_show(marks: [Mark], bill: Bill) -> Pay {
  spec acts = marks.map(mark => mark.act)
  spec is_complete = show.score(acts, bill) == bill.steps.size
  spec is_just_the_bill = is_complete and marks.size == bill.steps.size
  spec is_tidy = every mark in marks { mark.verdict is :counts | :distraction }
  claim (result.coins == 5) == is_just_the_bill
  claim (result.coins == 3) == (is_complete and not is_just_the_bill and is_tidy)
  claim (result.coins == 1) == (is_complete and not is_just_the_bill and not is_tidy)
  claim (result.coins == 0) == not is_complete

  // Nobody pays for a show in which the safe stays shut.
  claim if result.coins > 0 { acts.has(:attempt(:tug, 100)) }

  if show.score(marks.map(mark => mark.act), bill) < bill.steps.size {
    :incomplete
  } else if marks.size == bill.steps.size {
    :flawless
  } else if marks.all(mark => mark.verdict is :counts | :distraction) {
    :distracted
  } else {
    :untidy
  }
}
