// The garage that's being laid out in the workshop.
import storage
import extra/undo
import ./rules/layout { Design }
import ./rules/title

// If another tab has changed the draft, Undo here would erase its work.
live saved = storage.slot("draft", layout.empty, on.outside_change: forget_history())
pub live design = @saved.value

// The layout is by itself, so that typing a title doesn't inspect it again.
pub live plan = @design.layout

// Undo goes all the way back.
var history = undo.History<Design>.new(max_steps: 1 << 53)

// A run of typing in the title is one step.
var is_retitling = false

// Why the latest edit wasn't made.
pub var refusal: Text? = none

pub live can_undo = @history.can_undo()
pub live can_redo = @history.can_redo()

fn forget_history() {
  @history.clear()
  @is_retitling = false
}

fn save(next: Design) {
  @refusal = none
  @is_retitling = false
  @saved.set(next)
}

pub fn replace_with(next: Design) {
  if next != @design { @history.record(@design) }
  save(next)
}

pub fn retitle(text: Str) {
  if not title.fits(text) {
    @refusal = "A title can have up to {title.most_characters} characters."
    return
  }

  next = Design { ..@design, title: text }
  if @is_retitling { save(next) } else { replace_with(next) }
  @is_retitling = true
}

pub fn finish_title() { @is_retitling = false }

pub fn step_back() {
  var earlier = copy @design
  if @history.undo(edit earlier) { save(earlier) }
}

pub fn step_forward() {
  var later = copy @design
  if @history.redo(edit later) { save(later) }
}
