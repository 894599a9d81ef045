// The game that's being played.
import storage
import ./address
import ./notices
import ./pause
import ./pilot { Control }
import ./remarks { Attendant, Scene }
import ./rules/hint { Hint }
import ./rules/home_stretch { HomeStretch }
import ./rules/inspection { Approved }
import ./rules/levels
import ./rules/link
import ./rules/logbook { Logbook }
import ./rules/progress { Progress }
import ./rules/thrusters { Controls, ticks_per_second }
import ./rules/ticket { Stamp, has_earned }
import ./rules/valet { Valet }
import ./sounds
import ./speaker { Speaker }

const tick_ms = 1000.0 / F64(ticks_per_second)

// A hidden tab gets no frames, so a long gap counts as this much.
const longest_frame_ms = 100.0

live saved = storage.slot("progress", Progress {})
pub live progress = @saved.value

// This has a key of its own, or a tab that's still on an older page would drop it as it saved.
live saved_logbook = storage.slot("logbook", Logbook {})
pub live logbook = @saved_logbook.value

type Choice = numbered(Int) | home_made(Approved)

var choice = Choice.numbered(@progress.first_unparked(0))

// It's none in a home-made garage.
pub live number = if @choice is :numbered(it) { some(it) } else { none }

// What the page's address has after its `#`.
pub live fragment = if @choice is :home_made(approved) { approved.fragment } else { "" }

pub live level = match @choice {
  :numbered(it) => levels.numbered(it)
  :home_made(approved) => approved.level
}

live home_stretch = HomeStretch(@level.garage, @level.bay)

pub var visit = @level.begin()

// These are the controls that the ship last obeyed, whoever was flying it.
pub var controls = Controls {}
pub var hint: Hint? = none
var valet: Valet? = none
pub var had_valet = false

pub live stamps = Stamp.all.filter(stamp => not @had_valet and has_earned(@visit, stamp))

var attendant = Attendant()

pub live remark = @attendant.remark(Scene {
  visit: @visit,
  home_stretch: @home_stretch,
  memo: @level.memo,
  hint: @hint,
  is_valet_flying: @valet is not none,
  had_valet: @had_valet,
})

fn tell_attendant(event: remarks.Event) { @attendant.notice(event, @visit) }

pub fn open(number: Int) { switch_to(:numbered(number)) }
pub fn open_home_made(approved: Approved) { switch_to(:home_made(approved)) }

fn switch_to(take chosen: Choice) {
  @choice = chosen
  address.show(@fragment)
  restart()
  tell_attendant(:new_garage)
}

// Opens what an address has after its `#`. If that's no garage, the first unparked one opens.
pub fn open_link(fragment: Str) {
  claim never uses Storage.set

  design = link.design_in(fragment)
    else return open_usual(if fragment.is_empty() { none } else { some(notices.damaged_link) })

  approved = inspection.approve(design) catch fault {
    return open_usual(notices.on_failed_link(design.layout, fault))
  }

  open_home_made(approved)
}

fn open_usual(trouble: Text?) {
  open(@progress.first_unparked(0))
  if trouble is some(sentence) { tell_attendant(:bad_link(sentence)) }
}

pub fn open_next() {
  open(@number.map(it => it + 1) else @progress.first_unparked(0))
}

pub fn restart() {
  @visit = @level.begin()
  @hint = none
  @valet = none
  @had_valet = false
  tell_attendant(:restart)
}

pub fn ask_for_hint() {
  if @visit.is_parked() { return }
  @hint = @level.hint(@visit.flight)
  tell_attendant(:hint)
}

pub fn ask_for_tow() {
  outcome = @visit.tow()
  tell_attendant(:tow(outcome))
  if outcome is :took_back(_) {
    @hint = none
    @valet = none
  }
}

pub fn call_valet() {
  driver = @level.valet() else panic("every bay has a route")
  restart()
  pilot.release_all()
  @valet = driver
  @had_valet = true
}

// Touching any control takes the ship back from the valet, even if it's let go before the next
// tick.
pub fn touch(source: Str, control: Control) {
  @valet = none
  pilot.hold(source, control)
}

fn tick() {
  // A tick is no press or touch, so a browser may refuse to start the sound in one.
  claim never uses Speaker.wake

  if @visit.is_parked() { return }
  @controls = if edit @valet is some(driver) { driver.steer(@visit.flight) } else { pilot.controls }
  gates_before = @visit.flight.gates_taken.size
  scrapes_before = @visit.flight.scrapes
  @visit.tick(@controls)
  tell_attendant(:tick)
  if @visit.flight.gates_taken.get(gates_before) is some(gate) {
    @hint = none
    sounds.gate(gate.change)
  }

  if @visit.flight.scrapes > scrapes_before { sounds.scrape() }
  if @visit.is_parked() { finish() }
}

fn finish() {
  sounds.parked()

  // The pad goes away now, and would never report a finger that's still on its brake.
  pilot.release_all()
  @controls = Controls {}
  @hint = none
  @valet = none
  if @had_valet { return }
  earned = @stamps
  match copy @choice {
    :numbered(level_number) => @saved.change(it => it.record(level_number, earned))
    :home_made(approved) => @saved_logbook.change(it => it.record(approved.design, earned))
  }
}

task fly {
  run while not @visit.is_parked()

  var last_frame = await pause.next_frame()
  var unspent_ms = 0.0
  loop {
    now = await pause.next_frame()
    unspent_ms += min(now - last_frame, longest_frame_ms)
    last_frame = now
    while unspent_ms >= tick_ms {
      tick()
      unspent_ms -= tick_ms
    }
  }
}
