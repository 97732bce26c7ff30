// What show night adds to the theater: a curtain, a spotlight, an audience and confetti.
import ../rules/beat { Place }
import ./scenery { height, width }

// It's drawn shut, and its style sheet opens it.
pub view Curtain() {
  for side in 0..2 {
    <g class="curtain" class.right={side == 1}>
      <rect x={side * 480} width="480" height={height} fill="#8f1d28"/>
      for fold in 0..10 {
        <rect x={side * 480 + fold * 48 + 16} width="16" height={height} fill="#74141f"/>
      }
    </g>
  }
}

pub view Spotlight(feet: Place, are_lights_up: Bool) {
  <defs>
    <radialGradient
      id="spot"
      gradientUnits="userSpaceOnUse"
      cx={feet.x + 30.0}
      cy={feet.y - 60.0}
      r="330"
    >
      <stop offset="0" stop-color="#fff3c9" stop-opacity=".16"/>
      <stop offset=".45" stop-color="#fff3c9" stop-opacity=".06"/>
      <stop offset=".5" stop-color="#07030f" stop-opacity=".25"/>
      <stop offset="1" stop-color="#07030f" stop-opacity=".68"/>
    </radialGradient>
  </defs>
  <rect class="dimmer" class.up={are_lights_up} width={width} height={height} fill="url(#spot)"/>
}

// Each piece is drawn where it lands. The odd multipliers scatter them without any random numbers.
pub view Confetti() {
  for piece in 0..90 {
    <rect
      class="confetti"
      x={80 + piece * 337 % 800}
      y={372 + piece * 53 % 105}
      width="10"
      height="5"
      fill="hsl({piece * 47} 85% 68%)"
      style.rotate="{piece * 67 % 180}deg"
      style.animation-delay="{piece * 173 % 2200}ms"
      style.animation-duration="{2200 + piece * 311 % 1500}ms"
    />
  }
}

pub view Audience(is_cheering: Bool) {
  <svg class="audience" class.cheering={is_cheering} viewBox="0 0 {width} 64" aria-hidden="true">
    for seat in 0..13 {
      facing = if seat < 7 { 1 } else { -1 }
      <g transform="translate({36 + seat * 74} {36 + seat * 7 % 12}) rotate({seat * 13 % 17 - 8}) scale({facing} 1)">
        <g class="mouse" style.animation-delay="{seat * 130 % 400}ms">
          <ellipse cx="-15" cy="-13" rx="9" ry="11"/>
          <ellipse cx="-2" cy="-19" rx="7" ry="9"/>
          <path d="M-30 60Q-30 24-17 8C-22-14 4-18 30-15Q24 2 12 12Q24 30 22 60z"/>
          <circle cx="30" cy="-15" r="3"/>
          <path d="M24-10l13 6M24-10l8 12" stroke="#0e0609"/>
        </g>
      </g>
    }
  </svg>
}
