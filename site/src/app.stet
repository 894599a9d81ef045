import ./pilot
import ./views/receipt { Ticket }
import ./views/stage { Stage }

fn press(event: KeyEvent) {
  if event.ctrl or event.meta or event.alt { return }
  control = pilot.control_for(event.code) else return
  event.prevent_default()
  pilot.hold(event.code, control)
}

view Page() {
  <main class="dark" on.keydown={press(event)} on.keyup={pilot.release(event.code)}>
    <header><h1>"An Unusual Parking Request"</h1></header>
    <div class="play"><Stage/></div>
    <Ticket/>
  </main>
}
