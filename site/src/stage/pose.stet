// How the rat holds herself at each moment of a beat. She's a jointed puppet, seen from the side.
import math { pi, tau }
import ../rules/beat { Beat, Place, peak }
import ../rules/moves { Quirk, Trick }
import ../rules/units { Milliseconds, Percent }

pub const size = 1.15

// `paw` is measured from her feet, as if she faced right. Angles are in degrees above level.
pub data Pose {
  feet: Place,
  facing: F64 = 1.0,  // This is 1 for right and -1 for left, and in between as she spins.
  lift: F64 = 0.0,
  rear: F64 = 0.0,
  nose: F64 = 0.0,
  paw: Place = Place { x: 30.0, y: -3.0 },
  stride: F64 = 0.0,
  tail: F64 = 0.0,
  has_eyes_shut: Bool = false,
}

pub fn at(beat: Beat, now: Milliseconds) -> Pose {
  var pose = if now < beat.begins() { walking(beat, now) } else { acting(beat, beat.progress(now)) }
  pose.tail += (F64(now) / 320.0).sin() * 7.0
  if now % 3700 > 3580 { pose.has_eyes_shut = true }
  pose
}

// How much of the whole trick she's showing. It swells to the attempt's closeness, holds long
// enough to be seen, and dies away.
pub fn effort(closeness: Percent, progress: F64) -> F64 { F64(closeness) / 100.0 * swell(progress) }

fn swell(progress: F64) -> F64 { ease(progress / peak) * ease((1.0 - progress) / 0.2) }

pub fn ease(fraction: F64) -> F64 {
  x = fraction.clamp(0.0, 1.0)
  x * x * (3.0 - 2.0 * x)
}

pub fn Pose.hip(self) -> Place { Place { x: -22.0, y: -30.0 - @lift } }

// Where a point on her body is, given how far it lies along her spine and toward her belly.
pub fn Pose.on_body(self, along: F64, below: F64) -> Place { offset(@hip(), along, below, @rear) }

pub fn Pose.neck(self) -> Place { @on_body(60.0, -5.0) }

// Where her teeth are on the stage.
pub fn Pose.mouth(self) -> Place {
  mouth = offset(@neck(), 38.0, 11.0, @nose)
  Place { x: @feet.x + mouth.x * size * @facing, y: @feet.y + mouth.y * size }
}

fn offset(from: Place, along: F64, below: F64, degrees: F64) -> Place {
  (sine, cosine) = (degrees.to_radians().sin(), degrees.to_radians().cos())
  Place { x: from.x + along * cosine + below * sine, y: from.y - along * sine + below * cosine }
}

fn heading(beat: Beat) -> F64 {
  if beat.to.x < beat.from.x { -1.0 } else { 1.0 }
}

fn walking(beat: Beat, now: Milliseconds) -> Pose {
  here = beat.place(now)
  arc = (beat.walked(now) * pi).sin()
  stride = ((here.x - beat.from.x) / 13.0).sin() * arc

  // She leaps on and off the drum.
  leap = if (beat.to.y - beat.from.y).abs() > 55.0 { arc * 48.0 } else { 0.0 }
  Pose {
    feet: Place { x: here.x, y: here.y - leap },
    facing: heading(beat),
    lift: stride.abs() * 3.0,
    stride: stride * 13.0,
  }
}

fn acting(beat: Beat, progress: F64) -> Pose {
  feet = beat.to
  match beat.activity {
    :act(:attempt(trick, closeness)) => attempting(feet, trick, closeness, progress)
    :act(:fidget(quirk)) => fidgeting(Pose { feet, facing: heading(beat) }, quirk, progress)
    :eat => Pose {
      feet,
      rear: -7.0 * swell(progress),
      nose: (wave(progress, 5.0) * 5.0 - 14.0) * swell(progress),
    }
    :sit => sitting_up(Pose { feet }, 50.0 * swell(progress))
    :bow => bowing(feet, progress)
  }
}

fn attempting(feet: Place, trick: Trick, closeness: Percent, progress: F64) -> Pose {
  amount = effort(closeness, progress)
  match trick {
    :turn => {
      // Only a turn that she gives up on has to be unwound.
      turns = if closeness == 100 { ease(progress / 0.6) } else { amount }
      sitting_up(
        Pose { feet, facing: spun(turns), lift: amount * 10.0, tail: amount * 30.0 },
        25.0 * swell(progress) + 50.0 * amount,
      )
    }
    :reach => Pose {
      feet,
      rear: 80.0 * amount,
      nose: 55.0 * amount,
      lift: 14.0 * amount * amount,
      paw: Place { x: 30.0 + 12.0 * amount + 22.0 * (amount * pi).sin(), y: -3.0 - 109.0 * amount },
    }
    :tug => Pose {
      feet: Place { x: feet.x - 70.0 * amount + wave(progress, 9.0) * 2.0 * amount, y: feet.y },
      rear: 20.0 * amount,
      lift: -3.0 * amount,
      paw: Place { x: 30.0 + 14.0 * amount, y: -3.0 },
      stride: wave(progress, 4.0) * 7.0 * amount,
      tail: 45.0 * amount,
      has_eyes_shut: amount > 0.6,
    }
  }
}

fn fidgeting(standing: Pose, quirk: Quirk, progress: F64) -> Pose {
  amount = swell(progress)
  match quirk {
    :twirl => Pose {
      ..standing,
      facing: standing.facing * spun(2.0 * ease(progress)),
      nose: 15.0 * amount,
      tail: 60.0 * amount,
    }
    :sniff => sitting_up(
      Pose { ..standing, nose: (32.0 + wave(progress, 6.0) * 5.0) * amount },
      18.0 * amount,
    )
    :groom => Pose {
      ..standing,
      rear: 58.0 * amount,
      nose: -28.0 * amount,
      paw: Place { x: 30.0, y: -3.0 - (62.0 + wave(progress, 4.0) * 8.0) * amount },
      has_eyes_shut: amount > 0.5,
    }
    :hop => {
      height = wave(progress, 1.0).abs()
      Pose {
        ..standing,
        feet: Place { ..standing.feet, y: standing.feet.y - 42.0 * height },
        rear: 12.0 * height,
        tail: 30.0 * height,
      }
    }
  }
}

fn bowing(feet: Place, progress: F64) -> Pose {
  dip = wave(((progress - 0.25) / 0.75).clamp(0.0, 1.0), 1.0).abs()
  sitting_up(
    Pose { feet, nose: -40.0 * dip, has_eyes_shut: dip > 0.5 },
    68.0 * ease(progress / 0.2) - 42.0 * dip,
  )
}

// Rears her up, with her paws tucked in front of her chest.
fn sitting_up(pose: Pose, degrees: F64) -> Pose {
  tuck = ease(degrees / 50.0)
  Pose {
    ..pose,
    rear: degrees,
    paw: offset(pose.hip(), 52.0 - 12.0 * tuck, 27.0 + 5.0 * tuck, degrees),
  }
}

// She keeps some width when she's end on, so that she doesn't look like paper.
fn spun(turns: F64) -> F64 {
  width = (turns * tau).cos()
  max(width.abs(), 0.4).copysign(width)
}

pub fn wave(progress: F64, cycles: F64) -> F64 { (progress * cycles * tau).sin() }
