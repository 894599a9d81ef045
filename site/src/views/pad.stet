// The controls on the screen, for a finger or a mouse. They light up for the keys too.
import icons { Icon }
import ../game
import ../pilot { Control }

pub view Pad() {
  <div class="pad" role="group" aria-label="Controls" on.contextmenu.prevent={}>
    <Key control={:brake} label="Brake">"Brake" <small>"Space"</small></Key>
    <Key control={:up} label="Up thruster"><Icon name={icons.arrow_up}/></Key>
    <Key control={:left} label="Left thruster"><Icon name={icons.arrow_left}/></Key>
    <Key control={:down} label="Down thruster"><Icon name={icons.arrow_down}/></Key>
    <Key control={:right} label="Right thruster"><Icon name={icons.arrow_right}/></Key>
  </div>
}

// The empty on.pointermove keeps hold of a pointer that slides off, so that its release is heard.
view Key(control: Control, label: Str, children: view()) {
  <button
    class="plain {control.name}"
    class.held={pilot.is_held(control)}
    aria-label={label}
    tabindex="-1"
    on.mousedown.prevent={}
    on.pointerdown={if event.button == 0 { game.touch("pointer {event.id}", control) }}
    on.pointermove={}
    on.pointerup={pilot.release("pointer {event.id}")}
    on.pointercancel={pilot.release("pointer {event.id}")}
  >
    children()
  </button>
}
