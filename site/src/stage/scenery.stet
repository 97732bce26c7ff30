// The toy theater, which stays the same whatever the rat does.

pub const width = 960.0
pub const height = 500.0

pub view NightSky() {
  <defs>
    <radialGradient id="sky" cx="50%" cy="100%" r="85%">
      <stop offset="0" stop-color="#3c8583"/>
      <stop offset="1" stop-color="#143b48"/>
    </radialGradient>
  </defs>
  <rect width={width} height="370" fill="url(#sky)"/>
  for ray in -5..=5 {
    <path
      d="M480 370l-42-620h84z"
      fill="#fff3c9"
      opacity=".055"
      transform="rotate({ray * 16} 480 370)"
    />
  }
  for (x, y) in [(175, 130), (318, 168), (640, 122), (716, 186)] key x {
    <path d="M{x} 0V{y}" stroke="#e9d9a6" opacity=".35"/>
    <Star x={F64(x)} y={F64(y)} scale={1.1}/>
  }
  <path d="M800 0V112" stroke="#e9d9a6" opacity=".35"/>
  <path d="M802 108a30 30 0 1 0 22 44a25 25 0 0 1-22-44z" fill="#f7e7b4"/>
}

pub view Boards() {
  <defs>
    <linearGradient id="boards" x2="0" y2="1">
      <stop offset="0" stop-color="#7c4a2b"/>
      <stop offset="1" stop-color="#b87b45"/>
    </linearGradient>
  </defs>
  <rect y="366" width={width} height="134" fill="url(#boards)"/>
  <rect y="360" width={width} height="8" fill="#4d2a1c"/>
  for board in -8..=8 {
    <path
      d="M{480 + board * 58} 368L{480 + board * 84} 500"
      stroke="#4d2a1c"
      stroke-width="1.5"
      opacity=".35"
    />
  }
}

pub view Star(x: F64, y: F64, scale: F64) {
  <path
    d="M0-12l3.5 8 8.5.6-6.5 5.7 2 8.5L0 6.3l-7.5 4.5 2-8.5-6.5-5.7 8.5-.6z"
    fill="#f3cd6b"
    transform="translate({x} {y}) scale({scale})"
  />
}

pub view Proscenium() {
  <Drape/>
  <g transform="translate({width} 0) scale(-1 1)"><Drape/></g>
  for swag in 0..6 {
    <g transform="translate({swag * 160} 0)">
      <path d="M0 0V26Q80 84 160 26V0z" fill="#a3222f"/>
      <path
        d="M6 18Q80 62 154 18M16 10Q80 40 144 10"
        fill="none"
        stroke="#74141f"
        stroke-width="4"
      />
      <path
        d="M0 29Q80 87 160 29"
        fill="none"
        stroke="#e2b04f"
        stroke-width="9"
        stroke-dasharray="2.5 2.5"
      />
      <path d="M0 25Q80 83 160 25" fill="none" stroke="#e2b04f" stroke-width="3"/>
    </g>
  }
  <rect width={width} height="10" fill="#d9a544"/>
  <rect y="486" width={width} height="14" fill="#3b1a17"/>
  <rect y="484" width={width} height="3" fill="#d9a544"/>
  for lamp in 0..8 {
    <g transform="translate({95 + lamp * 110} 493)">
      <circle r="19" cy="-6" fill="#ffe9a8" opacity=".22"/>
      <path d="M-14 0a14 14 0 0 1 28 0z" fill="#d9a544"/>
      <path d="M0 0v-12M0 0l-8-9M0 0l8-9" stroke="#8a5d1d"/>
    </g>
  }
}

view Drape() {
  <path d="M0 0H128C122 130 88 240 38 300C56 360 66 430 64 486H0z" fill="#a3222f"/>
  <path
    d="M96 20C92 130 68 230 28 298M60 20C60 130 44 230 18 298M24 20C26 130 20 230 8 298M26 312C40 370 44 430 42 486M10 312C16 370 18 430 16 486"
    fill="none"
    stroke="#74141f"
    stroke-width="7"
  />
  <path d="M0 306q22 6 42-6" fill="none" stroke="#e2b04f" stroke-width="8" stroke-linecap="round"/>
  <path d="M42 302v22l-7 22h14l-7-22" fill="#e2b04f" stroke="#e2b04f" stroke-width="2"/>
}
