import ./coach
import ./helpers { reward, star_training, survives_saving }
import ./performance { Performance }
import ./review
import ./save_format { Saved, Stored, StoredProgress }

fn charged(props: List<Trick>) -> Rehearsal { Rehearsal(Progress { click_value: 100, props }, 3) }

fn Rehearsal.run_until(edit self, is_done: fn(Rehearsal) -> Bool) {
  for _ in 0..6000 {
    if is_done(self) { return }
    @advance(20)
  }

  panic("it didn't happen within two minutes")
}

fn Rehearsal.is_walking_to_prop(self) -> Bool {
  @beat.activity is :act(:attempt(_, _)) and @act_under_way() is none
}

test "a click while she walks to the safe is too early to shape the tug" {
  var rehearsal = charged([:tug])
  rehearsal.run_until(it => it.is_walking_to_prop())
  rehearsal.click()
  expect rehearsal.training.skill(:tug) == 20
  expect rehearsal.training.habit(:cue, :trick(:tug)) == 0
}

test "a click during a closer attempt makes that her usual one" {
  var rehearsal = charged([:tug])
  rehearsal.run_until(it => it.act_under_way() is some(:attempt(_, 30..=100)))
  rehearsal.click()
  expect rehearsal.act_under_way() == :attempt(:tug, rehearsal.training.skill(:tug))
}

test "she finishes her trick, eats the treat, and starts again from the cue" {
  var rehearsal = Rehearsal(Progress { training: star_training(), click_value: 100 }, 3)
  rehearsal.run_until(it => it.act_under_way() == :attempt(:reach, 100))
  rehearsal.treat()
  expect rehearsal.act_under_way() == :attempt(:reach, 100)
  rehearsal.run_until(it => it.beat.activity == :eat)
  rehearsal.run_until(it => it.beat.activity != :eat)
  expect rehearsal.situation.prompt == :cue and not rehearsal.has_treat_waiting
  rehearsal.click()
  expect rehearsal.last_click is some(click) and click.credits.is_empty()
}

test "a try that she gave up on the way gets no credit later" {
  var rehearsal = charged([:tug])
  rehearsal.run_until(it => it.is_walking_to_prop())
  would_begin = rehearsal.beat.begins()
  if each(true, false) { rehearsal.treat() } else { rehearsal.set_props([]) }
  rehearsal.run_until(it => it.now > would_begin)
  rehearsal.click()
  expect rehearsal.training.habit(:cue, :trick(:tug)) == 0
}

test "the pocket is refilled only once it's empty, and tomorrow's treat doesn't pay for today's click" {
  var rehearsal = charged([])
  rehearsal.treat()
  rehearsal.start_next_day()
  expect (rehearsal.day, rehearsal.pocket) == (1, 19)
  for _ in 0..25 { rehearsal.treat() }
  rehearsal.click()
  rehearsal.start_next_day()
  rehearsal.treat()
  expect (rehearsal.day, rehearsal.pocket, rehearsal.treats_given) == (2, 19, 21)
  expect rehearsal.clicker.value == 88
}

test "covering the prop that she's walking to doesn't let her repeat the quirk before it" {
  var rehearsal = Rehearsal(Progress { props: [:tug] }, each(0..20))
  rehearsal.run_until(it => it.situation.last_quirk == :twirl and it.is_walking_to_prop())
  rehearsal.set_props([])
  expect rehearsal.beat.activity is :act(:fidget(:sniff | :groom | :hop))
}

fn Rehearsal.credited(self) -> List<(Act, Percent)> {
  click = @last_click else panic("nobody has clicked")
  click.credits.map(credit => (credit.deed.act, credit.amount))
}

test "a try can be credited from a millisecond after she begins it, and no sooner" {
  var rehearsal = charged([:tug])
  rehearsal.run_until(it => it.is_walking_to_prop())
  lateness = each(-50, 0, 1)
  rehearsal.advance(rehearsal.beat.begins() - rehearsal.now + lateness)
  rehearsal.click()
  expect rehearsal.training.habit(:cue, :trick(:tug)) == if lateness > 0 { 40 } else { 0 }
}

test "a click reaches back eight seconds, however often she has set off since" {
  var rehearsal = charged([:tug])
  rehearsal.run_until(it => it.act_under_way() is not none)
  (began, age) = (rehearsal.beat.begins(), each(7999, 8000))
  while rehearsal.now < began + age { rehearsal.advance(1) }
  rehearsal.click()
  expect rehearsal.last_click?.credits.any(credit => credit.deed.begins == began) == (age < 8000)
}

test "a new day starts from the cue, and its first click credits nothing from the day before" {
  progress = Progress { training: star_training(), click_value: 100, pocket: 0, treats_given: 20 }
  var rehearsal = Rehearsal(progress, 3)
  rehearsal.run_until(it => it.situation.prompt == :after_reach)
  rehearsal.start_next_day()
  rehearsal.click()
  expect rehearsal.credited().is_empty() and rehearsal.situation.prompt == :cue
}

test "a second click with no treat between teaches at the value that the first one left" {
  var rehearsal = charged([])
  rehearsal.run_until(it => it.act_under_way() is not none)
  act = rehearsal.act_under_way() else panic("she has just begun one")
  rehearsal.click()
  rehearsal.click()
  expect rehearsal.credited() == [(act, 88)]

  // The first click takes it to 40, and the second goes 35% of the rest of the way.
  expect rehearsal.training.habit(:cue, act.move()) == 61
}

test "a trick that she masters on the way to her next try doesn't fall short" {
  var training = Training()
  reward(edit training, :cue, :attempt(:tug, 90), times: 3)
  var rehearsal = Rehearsal(Progress { training, click_value: 100, props: [:tug] }, 3)
  rehearsal.run_until(
    it => it.is_walking_to_prop()
      and it.deeds.map(deed => deed.act) is [.., :attempt(:tug, 100), :attempt(:tug, 0..=99)]
  )
  rehearsal.click()
  expect rehearsal.training.has_mastered(:tug)
  rehearsal.run_until(it => it.act_under_way() is some(:attempt(_, _)))
  expect rehearsal.act_under_way() == :attempt(:tug, 100)
}

test "after a change of props, she finishes a trick whose prop is still out and goes on from it" {
  var rehearsal = Rehearsal(Progress { training: star_training() }, 3)
  rehearsal.run_until(it => it.beat.activity == :act(:attempt(:reach, 100)))
  keeps_bell = each(true, false)
  rehearsal.set_props(if keeps_bell { [:reach] } else { [:tug] })
  rehearsal.advance(rehearsal.beat.ends() - rehearsal.now)
  expect rehearsal.situation.prompt == if keeps_bell { :after_reach } else { :cue }
}

test "any progress that can be saved plays through a day and a show" (
  stored: StoredProgress,
  seed: u8,
) {
  progress = Stored { progress: stored }.contents().progress
  var rehearsal = Rehearsal(progress, seed)
  while rehearsal.pocket > 0 {
    for _ in 0..10 { rehearsal.advance(250) }
    if coach.wants_click(rehearsal) { rehearsal.click() }
    rehearsal.treat()
  }

  rehearsal.start_next_day()
  expect rehearsal.pocket == if progress.tour is none { 20 } else { 0 }
  if progress.day < 1_000_000 {
    began_at_home = progress.tour is none and stored.treats_unused <= (progress.day - 1) * 20
    expect rehearsal.treats_given >= if began_at_home { 20 } else { 12 }
    expect rehearsal.treats_given == progress.treats_given + progress.pocket
  } else {
    expect rehearsal.treats_given
      == max(19_999_980 - stored.treats_unused, 0) + if progress.tour is none { 0 } else { 12 }
  }

  expect survives_saving(Saved { progress: rehearsal.progress() })

  var performance = Performance(rehearsal.training, rehearsal.bill(), seed)
  performance.give_cue()
  while performance.phase != :over { performance.advance(250) }
  expect review.write("Fig", performance.seen(), rehearsal.training, rehearsal.bill()).story != ""
}
