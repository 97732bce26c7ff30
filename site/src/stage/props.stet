// The drum, the bell, the safe and the dish. Each is drawn to meet the rat at its `place_for`.
import ../rules/beat { Place }
import ./scenery { Star }

// `turned` is how much of a whole turn to trace on the drumhead.
pub view Drum(turned: F64) {
  <g class="drum" transform="translate(215 352)">
    <Shadow x={0.0} y={62.0} radius={88.0}/>
    <path d="M-74 0v56a74 15 0 0 0 148 0V0z" fill="#f6e9cf"/>
    <path d="M-74 2l15 62 19-52 20 58 20-55 20 55 20-58 19 52 15-62z" fill="#c7353c"/>
    <path
      d="M-74 54a74 15 0 0 0 148 0M-74 3a74 15 0 0 0 148 0"
      fill="none"
      stroke="#e2b04f"
      stroke-width="8"
      stroke-linecap="round"
    />
    <ellipse rx="75" ry="15" fill="#27506b" stroke="#e2b04f" stroke-width="3"/>
    <ellipse
      class="traced"
      rx="62"
      ry="10"
      fill="none"
      stroke="#ffe9a8"
      stroke-width="4"
      pathLength="1"
      stroke-dasharray="{turned} 1"
    />
  </g>
}

// A bell that isn't in use is hauled up out of her reach.
pub view Bell(swing: F64, is_lowered: Bool) {
  <g class="bell" class.raised={not is_lowered}>
    <path d="M503 0V236" stroke="#c7353c" stroke-width="4"/>
    <g transform="translate(503 232) rotate({swing})">
      <circle cx={swing * 0.4} cy="52" r="7" fill="#8a5d1d"/>
      <path d="M-27 50C-16 38-22 6 0 6S16 38 27 50z" fill="#edbd52"/>
      <path
        d="M-8 15q-5 8-5 23"
        fill="none"
        stroke="#fff3c9"
        stroke-width="3"
        stroke-linecap="round"
      />
      <rect x="-29" y="46" width="58" height="6" rx="3" fill="#c8922f"/>
      <path d="M0 2l-17-9v18zM0 2l17-9v18z" fill="#c7353c"/>
      <circle cy="2" r="4" fill="#8f1d28"/>
    </g>
    if swing != 0.0 {
      <path
        class="ringing"
        d="M548 244q9 16 0 32M560 236q14 24 0 48"
        fill="none"
        stroke="#ffe9a8"
        stroke-width="3"
        stroke-linecap="round"
      />
    }
  </g>
}

// `opened` runs from 0 to 1. The cord's end lies on the floor unless it's `held` somewhere.
pub view Safe(opened: F64, held: Place?) {
  door_width = 1.0 - 1.5 * opened
  handle = Place { x: 762.0 + 76.0 * door_width, y: 358.0 }
  end = held else Place { x: 712.0, y: 416.0 }
  sag = if held is none { 424.0 } else { (handle.y + end.y) / 2.0 + 4.0 }

  <g class="safe" class.open={opened > 0.9}>
    <Shadow x={808.0} y={420.0} radius={76.0}/>
    <path d="M762 410h18v11h-18zM836 410h18v11h-18z" fill="#c8922f"/>
    <rect
      x="750"
      y="298"
      width="116"
      height="116"
      rx="10"
      fill="#23303d"
      stroke="#101820"
      stroke-width="2"
    />
    <rect x="762" y="310" width="92" height="92" rx="4" fill="#5b1420"/>
    <Cheese/>
    <g transform="translate(762 310) scale({door_width} 1)"><Door/></g>
    <path
      d="M{handle.x} {handle.y}Q{(handle.x + end.x) / 2.0 + 20.0} {sag} {end.x} {end.y}"
      fill="none"
      stroke="#e8534f"
      stroke-width="4"
      stroke-linecap="round"
    />
    <circle cx={end.x} cy={end.y} r="6" fill="none" stroke="#f3cd6b" stroke-width="3.5"/>
    if opened > 0.5 {
      for i, (x, y) in [(-52.0, -84.0), (0.0, -104.0), (50.0, -82.0)] key i {
        <Star x={808.0 + x * opened} y={356.0 + y * opened} scale={opened}/>
      }
    }
  </g>
}

view Door() {
  <rect width="92" height="92" rx="4" fill="#3a4f63"/>
  <rect x="7" y="7" width="78" height="78" rx="3" fill="none" stroke="#e2b04f" stroke-width="1.5"/>
  <circle cx="40" cy="42" r="19" fill="#e2b04f"/>
  <circle
    cx="40"
    cy="42"
    r="15"
    fill="none"
    stroke="#23303d"
    stroke-width="4"
    stroke-dasharray="1.5 6.35"
  />
  <circle cx="40" cy="42" r="8" fill="#23303d"/>
  <rect x="72" y="34" width="8" height="28" rx="4" fill="#e2b04f"/>
}

view Cheese() {
  <circle cx="808" cy="362" r="38" fill="#ffd66b" opacity=".25"/>
  <path d="M776 368l46-26q16 6 20 22z" fill="#ffe58f"/>
  <path d="M776 368l66-4v30h-66z" fill="#f7c33f"/>
  for (x, y, radius) in [(791, 381, 5), (812, 375, 4), (828, 385, 6)] key x {
    <circle cx={x} cy={y} r={radius} fill="#d4951f"/>
  }
}

// A dust sheet over a prop whose base is centered at `x`.
pub view Sheet(x: F64, width: F64, height: F64) {
  <Shadow x={x} y={418.0} radius={width * 0.62}/>
  <g class="sheet" transform="translate({x} 420) scale({width / 100.0} {height / 100.0})">
    <path
      d="M-58 0C-50-30-54-70-48-92Q-46-101 0-101T48-92C54-70 50-30 58 0Q44 7 30 1T0 2T-30 1T-58 0z"
      fill="#6f8f94"
    />
    <path
      d="M-32-88Q-28-40-34-2M4-76Q8-40 2-2M34-88Q30-40 38-2"
      fill="none"
      stroke="#58777e"
      stroke-width="3"
      stroke-linecap="round"
    />
  </g>
}

pub view Dish(has_treat: Bool) {
  <g transform="translate(468 462)">
    <Shadow x={0.0} y={7.0} radius={32.0}/>
    <path d="M-28-5q4 13 28 13t28-13z" fill="#d9e6ee"/>
    <ellipse cy="-5" rx="28" ry="6" fill="#fbf7ee" stroke="#4a7fa8" stroke-width="2"/>
    if has_treat {
      <path
        class="treat"
        d="M-10-4l18-13q5 5 4 13z"
        fill="#f7c33f"
        stroke="#b87914"
        stroke-linejoin="round"
      />
    }
  </g>
}

pub view Shadow(x: F64, y: F64, radius: F64) {
  <ellipse cx={x} cy={y} rx={radius} ry={radius / 7.0} fill="#2a120b" opacity=".28"/>
}
