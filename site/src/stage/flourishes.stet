// Cartoon marks around the rat, which make small moments easier to read.
import ../rules/beat { Beat, Place }
import ../rules/units { Milliseconds }

const ring_time = 500

pub view Flourish(beat: Beat, now: Milliseconds, mouth: Place) {
  progress = beat.progress(now)

  if progress == 0.0 or progress == 1.0 { return }

  match beat.activity {
    :act(:fidget(:twirl)) => for (rise, radius) in [(14.0, 92), (48.0, 76)] key radius {
      <ellipse
        class="stroke"
        cx={beat.to.x}
        cy={beat.to.y - rise}
        rx={radius}
        ry="16"
        pathLength="2"
        stroke-dasharray=".45 .55"
        stroke-dashoffset={progress * 4.0}
      />
    }
    :act(:fidget(:sniff)) => <path
      class="stroke"
      d="M{mouth.x - 8.0} {mouth.y - 46.0 + progress * 18.0}q-5-5 0-10t0-10m14 20q-5-5 0-10t0-10"
    />
    :eat => <path
      d="M{mouth.x - 20.0} {mouth.y - 62.0 - progress * 40.0}c-24-16-9-30 0-18c9-12 24 2 0 18z"
      fill="#f47f8c"
      opacity={1.0 - progress * progress}
    />
    else => {}
  }
}

// The sound of a click that was made `age` ago, spreading out from her.
pub view ClickRing(feet: Place, age: Int) {
  if age >= ring_time { return }

  spread = F64(age) / F64(ring_time)

  <circle
    class="ring"
    cx={feet.x + 10.0}
    cy={feet.y - 50.0}
    r={70.0 + spread * 70.0}
    opacity={1.0 - spread}
  />
}
