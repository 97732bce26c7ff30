// A show as it unfolds in time. The cue is the only thing that the trainer can do in it.
import random { Rng }
import ./beat { Beat, sitting_at_home }
import ./show { Mark, Score }
import ./training { Training }
import ./units { Milliseconds }

pub type Phase = waiting | playing | over

// `started` counts the marks that she has set off on.
pub type Performance {
  pub readonly phase: Phase = :waiting,
  pub readonly now: Milliseconds = 0,
  pub readonly beat: Beat = sitting_at_home(0),
  marks: List<Mark>,
  started: Size = 0,
  rng: Rng,
}
  claim @started <= @marks.size

pub fn Performance.new(training: Training, seed: Int) -> Performance {
  var rng = random.new(seed)
  acts = show.perform(training, edit rng)
  Performance { marks: show.marks(acts, training), rng }
}

pub fn Performance.give_cue(edit self) {
  claim if old @phase != :waiting { identical(self, old self) }

  if @phase == :waiting {
    @phase = :playing
    @beat = sitting_at_home(@now)
  }
}

pub fn Performance.advance(edit self, elapsed: Milliseconds) {
  @now += elapsed
  if @phase != :playing or @now < @beat.ends() { return }

  if @marks.get(@started) is some(mark) {
    @beat = @beat.next(:act(mark.act), @now, edit @rng)
    @started += 1
  } else {
    @beat = @beat.next(:bow, @now, edit @rng)
    @phase = :over
  }
}

// What the house has seen so far.
pub fn Performance.seen(self) -> List<Mark> {
  is_in_suspense = @beat.activity is :act(_) and not @beat.has_peaked(@now)
  @marks[..if is_in_suspense { @started - 1 } else { @started }]
}

pub fn Performance.score(self) -> Score { show.score(@seen().map(mark => mark.act)) }

pub fn Performance.is_safe_open(self) -> Bool { @seen().any(mark => mark.act.completed() == :tug) }
