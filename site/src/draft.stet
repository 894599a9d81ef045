// The garage that's being laid out in the workshop.
import storage
import extra/undo
import ./notices
import ./rules/editing { Edit, Piece, pieces_of }
import ./rules/inspection
import ./rules/layout { Design }
import ./rules/title

// If another tab has changed the draft, Undo here would erase its work.
live saved = storage.slot("draft", layout.empty, on.outside_change: forget_history())
pub live design = @saved.value

// The layout is by itself, so that typing a title doesn't inspect it again.
pub live plan = @design.layout
pub live report = inspection.report_on(@plan)

// Undo goes all the way back.
var history = undo.History<Design>.new(max_steps: 1 << 53)

// A run of typing in the title is one step.
var is_retitling = false

// Why the latest edit wasn't made.
pub var refusal: Text? = none

// Undo, or another tab, can take away the piece that was picked.
var picked: Piece? = none
pub live selected = pieces_of(@plan).first_where(piece => @picked == some(piece))

pub live can_undo = @history.can_undo()
pub live can_redo = @history.can_redo()

fn forget_history() {
  @history.clear()
  @is_retitling = false
}

fn save(next: Design) {
  @refusal = none
  @is_retitling = false
  @saved.set(next)
}

fn replace_with(next: Design) {
  if next != @design { @history.record(@design) }
  save(next)
}

pub fn start_from(start: Design) {
  @picked = none
  replace_with(start)
}

pub fn refuse(sentence: Str) { @refusal = sentence }

pub fn select(piece: Piece?) {
  @picked = piece
  @refusal = none
}

// A piece that's added is then the selected one.
pub fn make(change: Edit) {
  before = pieces_of(@plan)
  edited = change.applied_to(@plan) catch e {
    @refusal = notices.on_refusal(e)
    return
  }

  replace_with(Design { ..@design, layout: edited })
  if pieces_of(edited).first_where(piece => not before.has(piece)) is some(added) {
    @picked = added
  }

  if change is :remove(_) { @picked = none }
}

pub fn retitle(text: Str) {
  if not title.fits(text) {
    @refusal = notices.long_title
    return
  }

  next = Design { ..@design, title: text }
  if @is_retitling { save(next) } else { replace_with(next) }
  @is_retitling = true
}

pub fn finish_title() { @is_retitling = false }

pub fn step_back() {
  var earlier = copy @design
  if @history.undo(edit earlier) { save(earlier) }
}

pub fn step_forward() {
  var later = copy @design
  if @history.redo(edit later) { save(later) }
}
