// An onlooker watches a rehearsal and works out in a notebook what it should teach her. The
// notebook has its own copy of each rule and number on purpose, so that one slip can't change both.
import random
import ./helpers { master_with, star_training, tour_in }
import ./moves { Act, Move, Prompt, Trick, all_moves }
import ./progress { Progress }
import ./rehearsal { Rehearsal }
import ./tour { Town }
import ./training { Training }
import ./units { Percent }

data Sighting { act: Act, prompt: Prompt, began: Int }

data Notebook {
  habits: Map<(Prompt, Move), Int>,
  skills: List<Int>,
  routine: List<Trick>,
  is_touring: Bool,
  value: Int = 100,
  unpaid_click: Int? = none,
  prompt: Prompt = :cue,
  prompt_at_setting_off: Prompt = :cue,
  since_meal: List<Sighting> = [],
}

fn habits_of(training: Training) -> Map<(Prompt, Move), Int> {
  var habits = Map<(Prompt, Move), Int>()
  for prompt in Prompt.all {
    for move in all_moves { habits[(prompt, move)] = training.habit(prompt, move) }
  }

  habits
}

fn skills_of(training: Training) -> List<Int> { Trick.all.map(it => Int(training.skill(it))) }

fn place_after(trick: Trick) -> Prompt { Prompt.all[(Int(trick) + 1) % 3] }

fn share(whole: Int, percent: Int) -> Int { (whole * percent).ceil_div(100) }

fn Notebook.write_off_click(edit self) {
  if @unpaid_click.take() is not none { @value -= share(@value, 12) }
}

fn Notebook.start_over(edit self) {
  @prompt = :cue
  @since_meal.clear()
}

fn Notebook.credits(self, now: Int) -> List<(Sighting, Int)> {
  recent = @since_meal.filter(it => now - it.began < 8000).reversed()
  latest = recent.first() else return []
  most = @value * min(100, (8000 - (now - latest.began)) / 65) / 100
  List.filled_by(recent.size, i => (recent[i], most >> i)).filter(it => it.1 > 0)
}

fn Notebook.learn(edit self, credits: [(Sighting, Int)]) {
  var endings = List<Trick>()
  for at in reverse 0..@routine.size {
    trick = @routine[at]
    if @skills[Int(trick)] < 100 { break }
    endings.push(trick)
    if at == 0 or @habits[(place_after(@routine[at - 1]), :trick(trick))] < 50 { break }
  }

  usual = copy @skills
  habits_before = copy @habits
  for (seen, amount) in reverse credits {
    marked = (seen.prompt, seen.act.move())
    if @habits[marked] < habits_before[marked] { @habits[marked] = habits_before[marked] }
    if seen.act is :attempt(trick, closeness) {
      gap = closeness - usual[Int(trick)]
      @skills[Int(trick)] = usual[Int(trick)]
        + if gap < 0 { -share(-gap, amount) } else { share(gap, amount) }
      if seen.prompt != :cue and not endings.has(trick) { continue }
    }

    for move in all_moves {
      edit habit = @habits[(seen.prompt, move)]
      is_alike = (move is :quirk(_)) == (seen.act is :fidget(_))
      if move == seen.act.move() {
        habit += share(100 - habit, amount * 40 / 100)
      } else {
        habit -= share(habit, if is_alike { amount * 40 / 100 } else { amount / 15 })
      }
    }
  }
}

// `elapsed` is shorter than any act, so she can't begin one and end it unseen.
fn Notebook.watch(edit self, edit rehearsal: Rehearsal, elapsed: Int) {
  (beat, was_acting) = (rehearsal.beat, rehearsal.act_under_way() is not none)
  rehearsal.advance(elapsed)
  if @unpaid_click is some(clicked) and rehearsal.now > clicked + 3000 { @write_off_click() }
  if rehearsal.now >= beat.ends() {
    match beat.activity {
      :eat => @start_over()
      :act(:attempt(trick, 100)) => @prompt = place_after(trick)
      else => {}
    }
  } else if not was_acting and rehearsal.act_under_way() is some(act) {
    expect act is :attempt(_, _) or @since_meal.last()?.act != act
    @since_meal.push(Sighting { act, prompt: @prompt_at_setting_off, began: beat.begins() })
  }
}

fn Notebook.click(edit self, edit rehearsal: Rehearsal) {
  @write_off_click()
  @unpaid_click = rehearsal.now
  credits = @credits(rehearsal.now)
  @learn(credits)

  rehearsal.click()
  click = rehearsal.last_click else panic("the click was lost")
  expect click.credits.map(
    it => (
      Sighting { act: it.deed.act, prompt: it.deed.prompt, began: it.deed.begins },
      Int(it.amount),
    )
  ) == credits
  expect habits_of(rehearsal.training) == @habits and skills_of(rehearsal.training) == @skills
}

fn Notebook.treat(edit self, edit rehearsal: Rehearsal) {
  if rehearsal.pocket > 0 and @unpaid_click.take() is not none { @value += share(100 - @value, 30) }
  rehearsal.treat()
}

fn Notebook.start_next_day(edit self, edit rehearsal: Rehearsal) {
  if rehearsal.pocket == 0 and not @is_touring {
    @write_off_click()
    @start_over()
  }

  rehearsal.start_next_day()
}

test "whatever a trainer does, she learns what an onlooker works out" (seed: u16, is_star: Bool) {
  training = if is_star { star_training() } else { Training() }
  progress = Progress { training, click_value: 100, pocket: 5, treats_given: 15 }
  follow_rehearsal(progress, [:turn, :reach, :tug], seed)
}

table routine_in(town: Town) -> List<Trick> {
  :skirting_green => [:reach, :tug]
  :pantry_cross   => [:turn, :tug]
  :upper_attic    => [:reach, :turn, :tug]
  :wainscot_royal => [:turn, :reach, :tug]
}

test "on tour too, she learns what an onlooker works out" (
  seed: u16,
  town: Town,
  habits: List<(Prompt, Move, Percent)>,
) {
  training = if habits.is_empty() { star_training() } else { master_with(habits) }
  progress = Progress { training, click_value: 100, pocket: 12, tour: tour_in(town) }
  follow_rehearsal(progress, routine_in(town), seed)
}

fn follow_rehearsal(progress: Progress, routine: List<Trick>, seed: u16) {
  var rehearsal = Rehearsal(progress, seed)
  var notebook = Notebook {
    habits: habits_of(progress.training),
    skills: skills_of(progress.training),
    routine,
    is_touring: progress.tour is not none,
  }

  var whim = random.stream(seed, 1)
  for _ in 0..2000 {
    beat = rehearsal.beat
    match whim.below(150) {
      0 => notebook.click(edit rehearsal)
      1 => notebook.treat(edit rehearsal)
      2 | 3 => {
        notebook.click(edit rehearsal)
        notebook.treat(edit rehearsal)
      }
      4 | 5 => {
        rehearsal.set_props(Trick.all.filter(_ => whim.chance(0.7)))
        notebook.prompt = :cue
      }
      6 | 7 => notebook.start_next_day(edit rehearsal)
      else => notebook.watch(edit rehearsal, whim.between(0, 250))
    }

    has_set_off = (rehearsal.beat.sets_off, rehearsal.beat.to) != (beat.sets_off, beat.to)
    if has_set_off { notebook.prompt_at_setting_off = notebook.prompt }
    expect rehearsal.clicker.value == notebook.value
      and rehearsal.situation.prompt == notebook.prompt
  }
}
