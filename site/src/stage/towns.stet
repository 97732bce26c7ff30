// Each town's painted cloth, which hangs in place of the night sky at home, and its poster.
import ../rules/tour { Town }
import ./scenery { Star, width }

pub view TownCloth(town: Town) {
  <g class="cloth {town.name}">
    match town {
      :skirting_green => <Meadow/>
      :pantry_cross => <Shelves/>
      :upper_attic => <Rafters/>
      :wainscot_royal => <Paneling/>
    }
  </g>
  <Poster town={town}/>
}

view Meadow() {
  <rect width={width} height="370" fill="#6aa3b8"/>
  <circle cx="330" cy="140" r="52" fill="#fff3c9" opacity=".3"/>
  <circle cx="330" cy="140" r="34" fill="#ffe9a8"/>
  <path d="M150 150a20 20 0 0 1 22-26a26 26 0 0 1 50 4a14 14 0 0 1 4 22z" fill="#e6f0ee"/>
  <path d="M0 270Q190 180 420 262T960 220V370H0z" fill="#5c9660"/>
  <path d="M0 310Q260 290 480 280T960 300V370H0z" fill="#3f7a4e"/>
  <path d="M0 330H960" stroke="#cfdcc2" stroke-width="6"/>
  for post in 0..24 {
    <path d="M{12 + post * 40} 362v-44l7-10 7 10v44z" fill="#cfdcc2" opacity=".8"/>
  }
}

view Shelves() {
  <rect width={width} height="370" fill="#54352a"/>
  for plank in 0..12 {
    <path d="M{plank * 80 + 40} 0V370" stroke="#432a21" stroke-width="3"/>
  }
  for y in [170, 275] {
    for jar in 0..9 {
      tall = 44 + (jar * 7 + y) % 3 * 9
      <g transform="translate({90 + jar * 86 + y % 30} {y - tall})" opacity=".5">
        <rect width="46" height={tall} rx="9" fill="hsl({(jar * 37 + y) % 110 - 20} 50% 46%)"/>
        <rect x="4" y="-7" width="38" height="9" rx="2" fill="#d9c9a3"/>
        <rect x="9" y="15" width="28" height="16" rx="2" fill="#f0e2c0"/>
      </g>
    }
    <rect y={y} width={width} height="10" fill="#835636"/>
  }
}

view Rafters() {
  <rect width={width} height="370" fill="#37324f"/>
  <path d="M312 140L200 370H560L388 140z" fill="#dfe6ff" opacity=".09"/>
  <circle cx="350" cy="150" r="50" fill="#18244a"/>
  <circle cx="368" cy="132" r="13" fill="#f7e7b4"/>
  <Star x={330.0} y={170.0} scale={0.6}/>
  <g fill="none" stroke="#6b4a3a">
    <path d="M300 150h100M350 100v100m0-100a50 50 0 1 0 .1 0" stroke-width="7"/>
    <path d="M-20 300L440 -10M980 300L520 -10" stroke-width="26"/>
  </g>
  <path
    d="M150 200l10 70M150 200l50 50M150 200l70 5M155 235q14-16 20-10q0-16 10-22M159 262q20-24 35-18q0-28 18-40"
    fill="none"
    stroke="#dfe6ff"
    opacity=".35"
  />
  <path d="M560 362v-52q0-24 24-24h72q24 0 24 24v52z" fill="#4f3d4c"/>
  <path d="M560 316h120M586 286v76M654 286v76" stroke="#7d6a55" stroke-width="5"/>
}

view Paneling() {
  <rect width={width} height="370" fill="#43245c"/>
  for panel in 0..8 {
    <g transform="translate({panel * 120} 0)" fill="#35194b" stroke="#b88d3e" stroke-width="2">
      <rect x="14" y="96" width="92" height="160" rx="46"/>
      <rect x="14" y="288" width="92" height="58"/>
      <path d="M60 156l10 20-10 20-10-20z" fill="#b88d3e" opacity=".6"/>
    </g>
  }
  <rect y="268" width={width} height="7" fill="#b88d3e"/>
  <path d="M316 196l-10-54 30 24 24-42 24 42 30-24-10 54z" fill="#edbd52"/>
  <rect x="314" y="198" width="92" height="10" rx="3" fill="#c8922f"/>
  for x in [336, 360, 384] { <circle cx={x} cy="184" r="5" fill="#c7353c"/> }
}

// Its letters are large, so that the bill can be read on a phone.
view Poster(town: Town) {
  steps = town.bill.steps

  <g class="poster" transform="translate(740 92) rotate(2)">
    <path d="M-60 0V-92M60 0V-92" stroke="#e9d9a6" opacity=".5"/>
    <rect x="-80" width="160" height={76 + steps.size * 32} rx="4" fill="#f8eed8"/>
    <rect x="-74" y="6" width="148" height="56" fill="#a3222f"/>
    for i, word in town.title.words().list() key i {
      <text class="place" y={30 + i * 24}>{word}</text>
    }
    for i, step in steps key i { <text y={92 + i * 32}>"{i + 1}. {step.title}"</text> }
  </g>
}
