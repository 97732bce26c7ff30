// Rats at known points in their training, for tests to start from.
import ./credit { Credit, Deed }
import ./moves { Act, Prompt, Trick }
import ./training { Training }
import ./units { Percent }

pub fn credit_for(prompt: Prompt, act: Act, amount: Percent = 100) -> Credit {
  Credit { deed: Deed { act, prompt, begins: 0 }, amount }
}

// Gives an act the whole of a click that's at its full value.
pub fn reward(edit training: Training, prompt: Prompt, act: Act, times: Int = 1) {
  for _ in 0..times { training.learn([credit_for(prompt, act)]) }
}

// She knows the whole routine, and has no superstitions.
pub fn star_training() -> Training {
  var training = Training()
  for trick in reverse Trick.all {
    reward(edit training, trick.prompt(), :attempt(trick, 100), times: 12)
  }

  training
}
