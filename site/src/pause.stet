// Pausing the game, and a clock for the flight that stands still meanwhile.

var began_at: MonotonicTime? = none
var time_paused = 0s

pub live is_on = @began_at is not none

pub fn begin() {
  if not @is_on { @began_at = Clock.monotonic() }
}

pub fn end() {
  if @began_at.take() is some(start) { @time_paused += Clock.monotonic() - start }
}

// Waits for a frame on which the game isn't paused, and gives its time in milliseconds. That leaves
// out every pause so far, so the flight neither makes up time nor loses part of a frame.
pub fn next_frame() -> F64 {
  loop {
    await until not @is_on
    now = await Window.next_frame()
    if not @is_on { return now - F64(@time_paused.micros()) / 1000.0 }
  }
}
