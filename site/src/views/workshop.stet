// The workshop, where a player lays out a garage.
import icons { Icon }
import widgets/dialog { Dialog }
import widgets/shortcuts { Command }
import ../address
import ../draft
import ../game
import ../notices
import ../rules/inspection { Approved }
import ../rules/layout { Design }
import ./blueprint { Blueprint }
import ./parked { ParkedGarages }
import ./pieces { Pieces }
import ./shapes { Shapes }
import ./share { Share }

type Move = undo | redo

const commands: List<Command<Move>> = [
  Command { id: :undo, label: "Undo", keys: "mod+z" },
  Command { id: :redo, label: "Redo", keys: "mod+shift+z" },
  Command { id: :redo, label: "Redo", keys: "mod+y" },
]

var listener = shortcuts.Listener()

fn press(event: KeyEvent) {
  // A field that's being typed in has an Undo of its own.
  if event.in_text_field { return }
  match @listener.press(event, commands) {
    some(:undo) => draft.step_back()
    some(:redo) => draft.step_forward()
    none => {}
  }
}

// If it doesn't pass, the workshop says why.
fn approve(design: Design) -> Approved? {
  inspection.approve(design) catch fault {
    draft.refuse(notices.on_fault(design.layout, fault))
    return none
  }
}

pub view Workshop(on.play: Approved, on.close) {
  live has_faults = not draft.report.faults.is_empty()

  // The link that's being shown.
  var link: Text? = none

  fn share() {
    @link = approve(draft.design).map(approved => address.link_to(approved.fragment))
  }

  fn play(design: Design) {
    if approve(design) is some(approved) { on.play(approved) }
  }

  <Dialog class="workshop" aria-label="Workshop" on.close={on.close()} on.keydown={press(event)}>
    <header>
      // If a button had the focus, a brake or an Enter that's still down would press it.
      <h2 tabindex="-1" autofocus>"Workshop"</h2>
      <Step name="Undo" is_possible={draft.can_undo} on.press={draft.step_back()}>
        <Icon name={icons.undo_2}/>
      </Step>
      <Step name="Redo" is_possible={draft.can_redo} on.press={draft.step_forward()}>
        <Icon name={icons.redo_2}/>
      </Step>
      <button class="ghost" on.click={on.close()}><Icon name={icons.x}/>"Close"</button>
    </header>
    <div class="benches">
      <div class="picture">
        <Blueprint/>
        if draft.refusal is some(sentence) { <p class="refused" role="alert">{sentence}</p> }
      </div>
      <div class="panel">
        <section>
          <label>
            "Title"
            <input
              value={draft.design.title}
              placeholder="Untitled garage"
              autocomplete="off"
              on.input={draft.retitle(value)}
              on.blur={draft.finish_title()}
            />
          </label>
          <div class="buttons">
            <button on.click={draft.start_from(layout.empty)}>"Start empty"</button>
            <button on.click={draft.start_from(layout.copy_of(game.level))}>
              "Copy the open garage"
            </button>
          </div>
        </section>
        <section><h3>"Pieces"</h3><Pieces/></section>
        <section><h3>"The bay's shape"</h3><Shapes/></section>
        <section><h3>"Garages you've parked"</h3><ParkedGarages on.pick={play(value)}/></section>
      </div>
    </div>
    <footer>
      <ul class="verdict" aria-label="Inspection" aria-live="polite">
        for i, fault in draft.report.faults key i {
          <li class="fault">
            <Icon name={icons.circle_alert}/>{notices.on_fault(draft.plan, fault)}
          </li>
        }
        if not @has_faults {
          <li><Icon name={icons.circle_check}/>"It passes inspection."</li>
        }
      </ul>
      <button disabled={@has_faults} on.click={share()}><Icon name={icons.share_2}/>"Share"</button>
      <button class="primary" disabled={@has_faults} on.click={play(draft.design)}>
        <Icon name={icons.play}/>"Play"
      </button>
    </footer>
  </Dialog>
  if @link is some(text) { <Share link={text} on.close={@link = none}/> }
}

// A button that's really disabled would drop the focus after the last step.
view Step(name: Str, is_possible: Bool, children: view(), on.press) {
  <button class="ghost" aria-disabled={not is_possible} on.click={on.press()}>
    children()
    {name}
  </button>
}
