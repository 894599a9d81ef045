// The ship, drawn in thousands of its own steps. Nothing but its flames goes outside its outline.
import ../rules/thrusters { Controls }

const fin =
  "M -15.7 5.5 L -15.7 -9.6 Q -15.7 -11 -14.4 -10.7 Q -13.2 -10.4 -12.6 -8 L -10.2 2 L -10 5 Z"

const dome = "M 1.2 3.4 V 2 A 5.8 5.8 0 0 1 12.8 2 V 3.4 Z"
const hull = "M -16 6.2 Q -15 2.2 -5 2.2 H 7 Q 15 2.2 16 6.2 Q 13 9.8 0 9.8 Q -13 9.8 -16 6.2 Z"

pub view Saucer(controls: Controls = Controls {}) {
  // A flame points away from the way that it pushes.
  if controls.x > 0 { <Flame transform="translate(-15.5 6.2) rotate(90)"/> }
  if controls.x < 0 { <Flame transform="translate(15.5 6.2) rotate(-90)"/> }
  if controls.y > 0 { <Flame transform="translate(-4 2.6) rotate(180)"/> }
  if controls.y < 0 { <Flame transform="translate(0 10.5)"/> }
  <path class="fin" d={fin}/>
  <path
    class="stripe"
    d="M -15.7 -6.4 H -12.2 L -11.8 -4.7 H -15.7 Z M -15.7 -3.5 H -11.5 L -11.3 -2.7 H -15.7 Z"
  />
  <path class="cabin" d={dome}/>
  <Visitor/>
  <path class="dome" d={dome}/>
  <path class="shine" d="M 3 0.4 Q 3.5 -1.8 5.4 -2.4"/>
  <rect class="engine" x="-5" y="8" width="10" height="3" rx="1.5"/>
  <path class="hull" d={hull}/>
  <path class="belly" d="M -16 6.2 Q 0 7.6 16 6.2 Q 13 9.8 0 9.8 Q -13 9.8 -16 6.2 Z"/>
  <text class="name" x="-3.5" y="5.7">"VISITOR"</text>
  for x in -10..=10 by 5 {
    <circle
      class="light"
      class.braking={controls.is_braking}
      cx={x}
      cy={8.3 - F64(x * x) / 200.0}
      r="0.75"
    />
  }
}

view Visitor() {
  <g class="visitor">
    <path class="feelers" d="M 6.2 -0.8 L 5.8 -2.2 M 8 -0.8 L 8.6 -2.2"/>
    <ellipse cx="7.1" cy="1" rx="2.9" ry="2.3"/>
    <ellipse class="eye" cx="6.6" cy="0.7" rx="0.6" ry="0.9"/>
    <ellipse class="eye" cx="8.6" cy="0.7" rx="0.6" ry="0.9"/>
  </g>
}

view Flame(...g) {
  <g ...>
    <g class="flame">
      <path d="M -2.2 0 Q -2.8 4 0 10 Q 2.8 4 2.2 0 Z"/>
      <path class="core" d="M -1.1 0 Q -1.3 2.5 0 5.5 Q 1.3 2.5 1.1 0 Z"/>
    </g>
  </g>
}

pub view Silhouette() {
  <path d="{fin}"/>
  <path d="{dome}"/>
  <path d="{hull}"/>
}
