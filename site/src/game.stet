// The game that's being played.
import storage
import ./pilot
import ./rules/levels { day_shift }
import ./rules/progress { Progress }
import ./rules/thrusters { ticks_per_second }
import ./rules/ticket { Stamp, has_earned }

const tick_ms = 1000.0 / F64(ticks_per_second)

// A hidden tab gets no frames, so a long gap counts as this much.
const longest_frame_ms = 100.0

live saved = storage.slot("progress", Progress {})
pub live progress = @saved.value

pub var number = first_unparked()
pub live level = day_shift[@number]
pub var visit = @level.begin()

fn first_unparked() -> Int {
  for index in 0..day_shift.size {
    if not @progress.has_parked(index) { return index }
  }

  0
}

pub fn open(number: Int) {
  @number = number
  restart()
}

pub fn open_next() { open((@number + 1) % day_shift.size) }

pub fn restart() { @visit = @level.begin() }

fn tick() {
  if @visit.is_parked() { return }
  @visit.tick(pilot.controls)
  if @visit.is_parked() { record_parking() }
}

fn record_parking() {
  // The pad goes away now, and would never report a finger that's still on its brake.
  pilot.release_all()
  level_number = @number
  stamps = Stamp.all.filter(stamp => has_earned(@visit, stamp))
  @saved.change(it => it.record(level_number, stamps))
}

task fly {
  run while not @visit.is_parked()

  var last_frame = await Window.next_frame()
  var unspent_ms = 0.0
  loop {
    now = await Window.next_frame()
    unspent_ms += min(now - last_frame, longest_frame_ms)
    last_frame = now
    while unspent_ms >= tick_ms {
      tick()
      unspent_ms -= tick_ms
    }
  }
}
