// A show as it unfolds in time. The cue is the only thing that the trainer can do in it.
import random { Rng }
import ./beat { Beat, sitting_at_home }
import ./bill { Bill }
import ./moves { Act }
import ./pay { Pay }
import ./show { Mark, Score }
import ./training { Training }
import ./units { Milliseconds }

pub type Phase = waiting | playing | over

// `started` counts the marks that she has set off on.
pub type Performance {
  pub readonly bill: Bill,
  pub readonly phase: Phase = :waiting,
  pub readonly now: Milliseconds = 0,
  pub readonly beat: Beat = sitting_at_home(0),
  marks: List<Mark>,
  started: Size = 0,
  rng: Rng,
}
  claim @started <= @marks.size and @beat.sets_off <= @now
  // Nothing that happens in a show changes what it's worth.
  claim every method { @pay() == old @pay() }
  // The act on stage is the latest one that she has set off on.
  claim if @beat.activity is :act(act) {
    @phase == :playing and @started > 0 and @marks[@started - 1].act == act
  }
  claim if @phase == :waiting { @started == 0 }
  claim if @phase == :over { @started == @marks.size }

spec fn acts_of(marks: [Mark]) -> [Act] { marks.map(mark => mark.act) }

pub fn Performance.new(training: Training, bill: Bill, seed: Int) -> Performance {
  claim show.are_her_draws(acts_of(result.marks), training, random.new(seed))
  claim show.are_true(result.marks, training, bill) and result.bill == bill
  claim result.phase == :waiting and result.seen().is_empty()

  var rng = random.new(seed)
  acts = show.perform(training, edit rng)
  Performance { bill, marks: show.marks(acts, training, bill), rng }
}

pub fn Performance.give_cue(edit self) {
  claim if old @phase != :waiting { identical(self, old self) } else { @phase == :playing }
  claim @marks == old @marks and @bill == old @bill and @seen() == old @seen()

  if @phase == :waiting {
    @phase = :playing
    @beat = sitting_at_home(@now)
  }
}

pub fn Performance.advance(edit self, elapsed: Milliseconds) {
  claim @marks == old @marks and @bill == old @bill and @now == old @now + elapsed
  claim (@phase == :waiting) == (old @phase == :waiting)

  // The house sees an act once, as it comes to its height on stage, and sees nothing else.
  spec on_stage = old @beat
  claim if on_stage.activity is :act(act)
      and not on_stage.has_peaked(old @now)
      and on_stage.has_peaked(@now) {
    acts_of(@seen()) == acts_of(old @seen()) + [act]
  } else {
    @seen() == old @seen()
  }

  // No act is cut short.
  claim if @now < on_stage.ends() { identical(@beat, on_stage) }

  // The show doesn't stall. When a beat ends she goes on to her next act, or it's over.
  claim if old @phase == :playing and @now >= on_stage.ends() {
    @phase == :over or (@started == old @started + 1 and @beat.activity is :act(_))
  }

  @now += elapsed
  if @phase != :playing or @now < @beat.ends() { return }

  if @marks.get(@started) is some(mark) {
    @beat = @beat.next(:act(mark.act), @now, edit @rng)
    @started += 1
  } else {
    @beat = @beat.next(:bow, @now, edit @rng)
    @phase = :over
  }
}

// What the house has seen so far.
pub fn Performance.seen(self) -> List<Mark> {
  claim result == @marks[..result.size]
  claim if @phase == :waiting { result.is_empty() }
  claim if @phase == :over { result == @marks }

  is_in_suspense = @beat.activity is :act(_) and not @beat.has_peaked(@now)
  @marks[..if is_in_suspense { @started - 1 } else { @started }]
}

pub fn Performance.score(self) -> Score {
  claim result == show.score(acts_of(@seen()), @bill)

  // Full marks never go up before the house has seen the safe open.
  claim if result == @bill.steps.size { @is_safe_open() }

  show.score(@seen().map(mark => mark.act), @bill)
}

// What the whole show earns on tour. Her moves are all drawn as it opens, so it's known from then.
pub fn Performance.pay(self) -> Pay {
  claim if @phase == :over { result == pay.for_show(@seen(), @bill) }

  pay.for_show(@marks, @bill)
}

pub fn Performance.has_full_marks(self) -> Bool { @score() == @bill.steps.size }

pub fn Performance.is_safe_open(self) -> Bool {
  claim result == acts_of(@seen()).has(:attempt(:tug, 100))

  @seen().any(mark => mark.act.completed() == :tug)
}
