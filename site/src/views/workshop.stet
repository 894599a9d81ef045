// The workshop, where a player lays out a garage.
import icons { Icon }
import widgets/dialog { Dialog }
import ../draft
import ../game
import ../rules/layout
import ./blueprint { Blueprint }
import ./pieces { Pieces }

fn press(event: KeyEvent) {
  // A field that's being typed in has an Undo of its own.
  if event.in_text_field or not (event.ctrl or event.meta) { return }
  match event.key.lower_ascii() {
    "z" if not event.shift => draft.step_back()
    "z" | "y" => draft.step_forward()
    else => return
  }

  event.prevent_default()
}

pub view Workshop(on.close) {
  <Dialog class="workshop" aria-label="Workshop" on.close={on.close()} on.keydown={press(event)}>
    <header>
      // If a button had the focus, a brake or an Enter that's still down would press it.
      <h2 tabindex="-1" autofocus>"Workshop"</h2>
      <Step name="Undo" is_possible={draft.can_undo} on.press={draft.step_back()}>
        <Icon name={icons.undo_2}/>
      </Step>
      <Step name="Redo" is_possible={draft.can_redo} on.press={draft.step_forward()}>
        <Icon name={icons.redo_2}/>
      </Step>
      <button class="ghost" on.click={on.close()}><Icon name={icons.x}/>"Close"</button>
    </header>
    <div class="benches">
      <div class="picture">
        <Blueprint/>
        if draft.refusal is some(sentence) { <p class="refused" role="alert">{sentence}</p> }
      </div>
      <div class="panel">
        <section>
          <label>
            "Title"
            <input
              value={draft.design.title}
              placeholder="Untitled garage"
              autocomplete="off"
              on.input={draft.retitle(value)}
              on.blur={draft.finish_title()}
            />
          </label>
          <div class="buttons">
            <button on.click={draft.start_from(layout.empty)}>"Start empty"</button>
            <button on.click={draft.start_from(layout.copy_of(game.level))}>
              "Copy the open garage"
            </button>
          </div>
        </section>
        <section><h3>"Pieces"</h3><Pieces/></section>
      </div>
    </div>
  </Dialog>
}

// A button that's really disabled would drop the focus after the last step.
view Step(name: Str, is_possible: Bool, children: view(), on.press) {
  <button class="ghost" aria-disabled={not is_possible} on.click={on.press()}>
    children()
    {name}
  </button>
}
