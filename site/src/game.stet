// The game that's being played.
import ./pilot
import ./rules/levels { day_shift }
import ./rules/thrusters { ticks_per_second }

const tick_ms = 1000.0 / F64(ticks_per_second)

// A hidden tab gets no frames, so a long gap counts as this much.
const longest_frame_ms = 100.0

pub var level = day_shift[0]
pub var visit = day_shift[0].begin()

task fly {
  run while not @visit.is_parked()

  var last_frame = await Window.next_frame()
  var unspent_ms = 0.0
  loop {
    now = await Window.next_frame()
    unspent_ms += min(now - last_frame, longest_frame_ms)
    last_frame = now
    while unspent_ms >= tick_ms {
      @visit.tick(pilot.controls)
      unspent_ms -= tick_ms
    }
  }
}
