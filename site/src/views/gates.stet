// A gate's mouth, with a sign that says what happens to whatever goes in there.
import icons { Icon }
import ../rules/gate { Gate, Mouth }
import ../rules/pose { Change, Pose }
import ../words { capital, change_name }
import ./drawing { degrees, units_per_meter }

pub view GateMouth(gate: Gate, pose: Pose, is_hinted: Bool) {
  live half = gate.entry.width * units_per_meter / 2

  <g
    class="mouth gate-{gate.letter.name}"
    class.closed={not gate.admits(pose)}
    class.hinted={is_hinted}
  >
    <g transform="translate({position(gate.entry, 0)}) rotate({degrees(gate.entry.facing)})">
      for depth in 4..=28 by 4 {
        <rect class="glow" x={-@half} y={-depth} width={2 * @half} height={depth}/>
      }
      <path class="ripple" d="M {-@half} 0 H {@half}"/>
      <rect class="throat" x={-@half} y="-1" width={2 * @half} height="9"/>
      <path class="film" d="M {-@half} 0 H {@half}"/>
      <rect class="post" x={-@half - 6} y="-2" width="6" height="11" rx="2"/>
      <rect class="post" x={@half} y="-2" width="6" height="11" rx="2"/>
    </g>
    <g class="sign" transform="translate({position(gate.entry, 46)})">
      if is_hinted { <circle class="beacon" r="40"/> }
      <rect x="-24" y="-19" width="48" height="24" rx="12"/>
      <text class="letter" x="-10" y="-1.6">{capital(gate.letter)}</text>
      <g>
        <g transform="translate(1 -15) scale(0.667)"><ChangeIcon change={gate.change}/></g>
      </g>
      <text class="change" y="18">{change_name(gate.change)}</text>
      if pose.after(gate.change) is none {
        <text class="refusal" y="30">"size limit"</text>
      } else if not gate.admits(pose) {
        <text class="refusal" y="30">"too narrow"</text>
      }
    </g>
  </g>
}

// The coordinates of a point in front of a mouth.
fn position(mouth: Mouth, distance: Int) -> Text {
  at = mouth.at.times(units_per_meter).plus(mouth.facing.by(distance))
  "{at.x} {at.y}"
}

pub view ChangeIcon(change: Change) {
  match change {
    :mirror => <Icon name={icons.flip_vertical_2}/>
    :flip => <Icon name={icons.flip_horizontal_2}/>
    :turn_right => <Icon name={icons.rotate_cw}/>
    :turn_left => <Icon name={icons.rotate_ccw}/>
    :grow => <Icon name={icons.maximize_2}/>
    :shrink => <Icon name={icons.minimize_2}/>
  }
}
