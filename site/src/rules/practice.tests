import ./coach
import ./helpers { reward, star_training }
import ./performance { Performance }
import ./review

fn charged(props: List<Trick>) -> Practice { Practice(Progress { click_value: 100, props }, 3) }

fn Practice.run_until(edit self, is_done: fn(Practice) -> Bool) {
  for _ in 0..6000 {
    if is_done(self) { return }
    @advance(20)
  }

  panic("it didn't happen within two minutes")
}

fn Practice.is_walking_to_prop(self) -> Bool {
  @beat.activity is :act(:attempt(_, _)) and @act_under_way() is none
}

test "a click while she walks to the safe is too early to shape the tug" {
  var practice = charged([:tug])
  practice.run_until(it => it.is_walking_to_prop())
  practice.click()
  expect practice.training.skill(:tug) == 20
  expect practice.training.habit(:cue, :trick(:tug)) == 0
}

test "a click during a closer attempt makes that her usual one" {
  var practice = charged([:tug])
  practice.run_until(it => it.act_under_way() is some(:attempt(_, 30..=100)))
  practice.click()
  expect practice.act_under_way() == :attempt(:tug, practice.training.skill(:tug))
}

test "she finishes her trick, eats the treat, and starts again from the cue" {
  var practice = Practice(Progress { training: star_training(), click_value: 100 }, 3)
  practice.run_until(it => it.act_under_way() == :attempt(:reach, 100))
  practice.treat()
  expect practice.act_under_way() == :attempt(:reach, 100)
  practice.run_until(it => it.beat.activity == :eat)
  practice.run_until(it => it.beat.activity != :eat)
  expect practice.situation.prompt == :cue and not practice.has_treat_waiting
  practice.click()
  expect practice.last_click is some(click) and click.credits.is_empty()
}

test "a try that she gave up on the way gets no credit later" {
  var practice = charged([:tug])
  practice.run_until(it => it.is_walking_to_prop())
  would_begin = practice.beat.begins()
  if each(true, false) { practice.treat() } else { practice.set_props([]) }
  practice.run_until(it => it.now > would_begin)
  practice.click()
  expect practice.training.habit(:cue, :trick(:tug)) == 0
}

test "the pocket is refilled only once it's empty, and tomorrow's treat doesn't pay for today's click" {
  var practice = charged([])
  practice.treat()
  practice.start_next_day()
  expect (practice.day, practice.pocket) == (1, 19)
  for _ in 0..25 { practice.treat() }
  practice.click()
  practice.start_next_day()
  practice.treat()
  expect (practice.day, practice.pocket, practice.treats_given()) == (2, 19, 21)
  expect practice.clicker.value == 88
}

test "covering the prop that she's walking to doesn't let her repeat the quirk before it" {
  var practice = Practice(Progress { props: [:tug] }, each(0..20))
  practice.run_until(it => it.situation.last_quirk == :twirl and it.is_walking_to_prop())
  practice.set_props([])
  expect practice.beat.activity is :act(:fidget(:sniff | :groom | :hop))
}

fn Practice.credited(self) -> List<(Act, Percent)> {
  click = @last_click else panic("nobody has clicked")
  click.credits.map(credit => (credit.deed.act, credit.amount))
}

test "a try can be credited from a millisecond after she begins it, and no sooner" {
  var practice = charged([:tug])
  practice.run_until(it => it.is_walking_to_prop())
  lateness = each(-50, 0, 1)
  practice.advance(practice.beat.begins() - practice.now + lateness)
  practice.click()
  expect practice.training.habit(:cue, :trick(:tug)) == if lateness > 0 { 40 } else { 0 }
}

test "a click reaches back eight seconds, however often she has set off since" {
  var practice = charged([:tug])
  practice.run_until(it => it.act_under_way() is not none)
  (began, age) = (practice.beat.begins(), each(7999, 8000))
  while practice.now < began + age { practice.advance(1) }
  practice.click()
  expect practice.last_click?.credits.any(credit => credit.deed.begins == began) == (age < 8000)
}

test "a new day starts from the cue, and its first click credits nothing from the day before" {
  var practice = Practice(Progress { training: star_training(), click_value: 100, pocket: 0 }, 3)
  practice.run_until(it => it.situation.prompt == :after_reach)
  practice.start_next_day()
  practice.click()
  expect practice.credited().is_empty() and practice.situation.prompt == :cue
}

test "a second click with no treat between teaches at the value that the first one left" {
  var practice = charged([])
  practice.run_until(it => it.act_under_way() is not none)
  act = practice.act_under_way() else panic("she has just begun one")
  practice.click()
  practice.click()
  expect practice.credited() == [(act, 88)]

  // The first click takes it to 40, and the second goes 35% of the rest of the way.
  expect practice.training.habit(:cue, act.move()) == 61
}

test "a trick that she masters on the way to her next try doesn't fall short" {
  var training = Training()
  reward(edit training, :cue, :attempt(:tug, 90), times: 3)
  var practice = Practice(Progress { training, click_value: 100, props: [:tug] }, 3)
  practice.run_until(
    it => it.is_walking_to_prop()
      and it.deeds.map(deed => deed.act) is [.., :attempt(:tug, 100), :attempt(:tug, 0..=99)]
  )
  practice.click()
  expect practice.training.has_mastered(:tug)
  practice.run_until(it => it.act_under_way() is some(:attempt(_, _)))
  expect practice.act_under_way() == :attempt(:tug, 100)
}

test "after a change of props, she finishes a trick whose prop is still out and goes on from it" {
  var practice = Practice(Progress { training: star_training() }, 3)
  practice.run_until(it => it.beat.activity == :act(:attempt(:reach, 100)))
  keeps_bell = each(true, false)
  practice.set_props(if keeps_bell { [:reach] } else { [:tug] })
  practice.advance(practice.beat.ends() - practice.now)
  expect practice.situation.prompt == if keeps_bell { :after_reach } else { :cue }
}

test "any progress that can be saved plays through a day and a show" (
  progress: Progress,
  seed: u8,
) {
  var practice = Practice(progress, seed)
  while practice.pocket > 0 {
    for _ in 0..10 { practice.advance(250) }
    if coach.wants_click(practice) { practice.click() }
    practice.treat()
  }

  practice.start_next_day()
  expect practice.pocket == if progress.tour is none { 20 } else { 0 }
  if progress.day < 1_000_000 {
    began_at_home = progress.tour is none and progress.treats_unused <= (progress.day - 1) * 20
    expect practice.treats_given() >= if began_at_home { 20 } else { 12 }
    expect practice.treats_given() == progress.treats_given() + progress.pocket
  } else {
    expect practice.treats_given()
      == max(19_999_980 - progress.treats_unused, 0) + if progress.tour is none { 0 } else { 12 }
  }

  expect json.try_decode<Progress>(json.encode(practice.progress())) == practice.progress()

  var performance = Performance(practice.training, practice.bill(), seed)
  performance.give_cue()
  while performance.phase != :over { performance.advance(250) }
  expect review.write("Fig", performance.seen(), practice.training, practice.bill()).story != ""
}
