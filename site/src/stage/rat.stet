// The rat, drawn facing right with her feet at the origin.
import ../rules/beat { Place }
import ./pose { Pose, size }

pub view Rat(pose: Pose, is_in_costume: Bool) {
  hip = pose.hip()
  neck = pose.neck()
  shoulder = pose.on_body(46.0, 7.0)

  <g
    class="rat"
    transform="translate({pose.feet.x} {pose.feet.y}) scale({pose.facing * size} {size})"
  >
    <Tail root={pose.on_body(-22.0, 8.0 - pose.rear / 4.0)} curl={pose.tail}/>
    <g class="far">
      <HindLeg hip={hip} x={-4.0 - pose.stride}/>
      <Arm shoulder={shoulder} paw={Place { ..pose.paw, x: pose.paw.x + 7.0 + pose.stride }}/>
    </g>
    <g transform="translate({hip.x} {hip.y}) rotate({-pose.rear})">
      <path
        class="fur"
        d="M-30 0C-30-22-12-34 10-31C30-29 44-22 58-21C76-18 76 12 58 16C40 20 24 27 0 27C-18 27-30 16-30 0Z"
      />
      <path class="belly" d="M4 27C20 12 44 6 66 10C62 17 52 17 44 19C32 23 20 27 4 27Z"/>
      <path class="tuft" d="M-12-20l7-3M2-23l8-1M-4-14l7-2"/>
    </g>
    <HindLeg hip={hip} x={-16.0 + pose.stride}/>
    <g transform="translate({neck.x} {neck.y}) rotate({-pose.nose})">
      <Head has_eyes_shut={pose.has_eyes_shut}/>
      if is_in_costume { <Costume/> }
    </g>
    <Arm shoulder={shoulder} paw={Place { ..pose.paw, x: pose.paw.x - pose.stride }}/>
  </g>
}

view Tail(root: Place, curl: F64) {
  bend = -2.0 + curl * 0.1
  tip = "{-142.0 + curl * 0.6} {-22.0 - curl}"

  <path
    class="tail"
    d="M{root.x} {root.y - 4.0}C-85 {bend - 4.0} -112 {bend - curl * 0.3} {tip}C-114 {bend + 4.0 - curl * 0.3} -85 {bend + 4.0} {root.x} {root.y + 4.0}Z"
  />
}

view HindLeg(hip: Place, x: F64) {
  <path class="limb thick" d="M{hip.x + 4.0} {hip.y + 12.0}L{x - 5.0} -7"/>
  <ellipse class="haunch" cx={hip.x + 2.0} cy={hip.y + 7.0} rx="18" ry="17"/>
  <ellipse class="skin" cx={x + 2.0} cy="-3" rx="14" ry="4"/>
}

view Arm(shoulder: Place, paw: Place) {
  <path
    class="limb"
    d="M{shoulder.x} {shoulder.y}Q{(shoulder.x + paw.x) / 2.0 - 3.0} {(shoulder.y + paw.y) / 2.0 + 6.0} {paw.x - 1.0} {paw.y - 1.0}"
  />
  <ellipse class="skin" cx={paw.x + 3.0} cy={paw.y} rx="7" ry="4"/>
}

view Costume() {
  <g class="costume" transform="translate(15 -17) rotate(16)">
    <path d="M-9 0l-2-25h22l-2 25z" fill="#a3222f"/>
    <rect x="-9.5" y="-9" width="19" height="5" fill="#f3cd6b"/>
    <rect x="-16" y="-3" width="32" height="4" rx="2" fill="#74141f"/>
  </g>
  <path d="M0 22l-12-7v14zM0 22l12-6v14z" fill="#c7353c"/>
  <circle cy="22" r="3" fill="#f3cd6b"/>
}

view Head(has_eyes_shut: Bool) {
  <circle class="haunch" cx="9" cy="-22" r="12"/>
  <path class="tooth" d="M35 10h6v5h-6z"/>
  <path
    class="fur"
    d="M-16 0C-16-16-2-22 12-18C26-14 38-4 48 2C50 8 42 12 32 14C12 22-16 22-16 0Z"
  />
  <path class="belly" d="M0 18C10 7 30 5 48 4C48 9 41 12 32 14C22 18 10 20 0 18Z"/>
  <circle class="fur" cx="-6" cy="-19" r="15"/>
  <circle class="skin" cx="-5" cy="-19" r="10"/>
  <circle class="nose" cx="48" cy="3" r="4.5"/>
  <circle class="cheek" cx="15" cy="6" r="5"/>
  if has_eyes_shut {
    <path class="lid" d="M16-5q5 4 10 0"/>
  } else {
    <circle class="eye" cx="21" cy="-5" r="4.4"/>
    <circle fill="white" cx="22.4" cy="-6.6" r="1.5"/>
  }
  <path class="whiskers" d="M39 5q-9 5-15 17M40 5q-2 10-3 21M41 1q4-11 13-17M40 1q-1-10 2-20"/>
}
