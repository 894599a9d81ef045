// The controls that the player is holding down.
import ./rules/thrusters { Axis, Controls }

pub type Control = up | left | down | right | brake

// Each key or finger is listed by itself, so letting go of one doesn't cancel another.
var held = Map<Text, Control>()

pub live controls = Controls {
  x: axis(:left, :right),
  y: axis(:up, :down),
  is_braking: is_held(:brake),
}

pub fn is_held(control: Control) -> Bool { @held.any((_, other) => other == control) }

fn axis(backward: Control, forward: Control) -> Axis {
  if is_held(backward) == is_held(forward) { 0 } else if is_held(forward) { 1 } else { -1 }
}

// Keys go by their place on the keyboard, whatever its layout.
pub table control_for(code: Str) -> Control? {
  "ArrowUp" or "KeyW"    => :up
  "ArrowLeft" or "KeyA"  => :left
  "ArrowDown" or "KeyS"  => :down
  "ArrowRight" or "KeyD" => :right
  "Space"                => :brake
  else                   => none
}

pub fn hold(source: Str, control: Control) { @held[source] = control }
pub fn release(source: Str) { _ = @held.swap_remove(source) }
pub fn release_all() { @held.clear() }

// A key that's let go while another window has the focus is never reported.
task release_on_blur {
  loop {
    await Window.wait_for(["blur"])
    release_all()
  }
}
