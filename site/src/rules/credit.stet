// Which of her actions the rat takes a click to be for.
import ./moves { Act, Prompt }
import ./units { Milliseconds, Percent }

// An action is fresh in her mind for this long after it begins. Then it fades until it's forgotten.
const fresh_span = 1500
pub const memory_span = 8000

// One action, with what prompted it. While she's still walking to a prop, `begins` is in the
// future.
pub data Deed { act: Act, prompt: Prompt, begins: Milliseconds }

pub data Credit { deed: Deed, amount: Percent }

// Each credit is half of the one for the action after it, rounded down.
pub spec fn is_halving(credits: [Credit]) -> Bool {
  every i in 1..credits.size { credits[i].amount == credits[i - 1].amount / 2 }
}

// Shares out a click that's worth `value`, and returns the credits with the latest first.
pub fn for_click(deeds: [Deed], clicked: Milliseconds, value: Percent) -> List<Credit> {
  // Only things that she really did get credit, and only from the eight seconds before the click.
  claim every credit in result { deeds.has(credit.deed) }
  claim every credit in result { 0 < clicked - credit.deed.begins < 8000 }

  // A later action always gets more than an earlier one.
  claim every later in result {
    every earlier in result {
      if earlier.deed.begins < later.deed.begins { earlier.amount < later.amount }
    }
  }

  // The first credit goes to the very latest action before the click.
  claim every deed in deeds {
    if deed.begins < clicked and not result.is_empty() { deed.begins <= result[0].deed.begins }
  }

  // A prompt click is never wasted, and no click gives more than it's worth.
  claim if value > 0 and deeds.any(deed => 0 < clicked - deed.begins <= 1500) {
    not result.is_empty() and result[0].amount == value
  }

  claim every credit in result { 0 < credit.amount <= value }

  // A later click fades evenly over the rest of the eight seconds, and no faster.
  claim if result.first() is some(first) and clicked - first.deed.begins > 1500 {
    first.amount * 6500 <= value * (8000 - (clicked - first.deed.begins))
  }

  claim every deed in deeds {
    age = clicked - deed.begins
    if 1500 < age < 8000 {
      (result.first()?.amount else 0) >= value * ((8000 - age) / 65) / 100
    }
  }

  // Each step back gets half as much, and no action is left out until that comes to nothing.
  claim is_halving(result)
  claim if result.last() is some(faintest) and faintest.amount > 1 {
    every deed in deeds {
      if 0 < clicked - deed.begins < 8000 { result.any(credit => credit.deed == deed) }
    }
  }

  remembered = deeds
    .filter(deed => 0 < clicked - deed.begins < memory_span)
    .sorted_by(deed => clicked - deed.begins)
  latest = remembered.first() else return []
  most = value * freshness(clicked - latest.begins) / 100

  var credits = List<Credit>(), amount = most
  for at, deed in remembered {
    invariant credits.size == at and every i in 0..at { credits[i].deed == remembered[i] }
    invariant if at == 0 { amount == most } else { credits[0].amount == most }
    invariant is_halving(credits) and (at == 0 or amount == credits[at - 1].amount / 2)

    if amount == 0 { break }
    credits.push(Credit { deed, amount })
    amount /= 2
  }

  credits
}

fn freshness(age: Milliseconds) -> Percent {
  ((memory_span - age) * 100 / (memory_span - fresh_span)).clamp(0, 100)
}
