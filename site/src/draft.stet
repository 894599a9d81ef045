// The garage that's being laid out in the workshop.
import storage
import extra/undo
import ./notices
import ./rules/editing { Edit, Piece, pieces_of }
import ./rules/inspection
import ./rules/layout { Design }
import ./rules/title

live saved = storage.slot("draft", layout.empty, on.outside_change: follow_other_tab())
pub live design = @saved.value

// How many times the draft has changed, here or in another tab. Undo is a change like any other.
pub var change_count = 0

// A piece goes by its position or its letter, which can pass to another. So an edit that adds,
// removes or replaces pieces begins a new roster, and the selection lasts only within one.
data Version { design: Design, roster: Int }

var roster = 0

// The layout is by itself, so that typing a title doesn't inspect it again.
pub live plan = @design.layout
pub live report = inspection.report_on(@plan)

// Undo goes all the way back.
var history = undo.History<Version>.new(max_steps: 1 << 53)

// A run of typing in the title is one step.
var is_retitling = false

// Why the latest edit wasn't made.
pub var refusal: Text? = none

pub var selected: Piece? = none

pub live can_undo = @history.can_undo()
pub live can_redo = @history.can_redo()

// Undo here would erase the other tab's work, and there's no telling which piece is now which.
fn follow_other_tab() {
  @history.clear()
  @is_retitling = false
  @selected = none
  @change_count += 1
}

fn current() -> Version { Version { design: @design, roster: @roster } }

// Every change that this tab makes to the draft goes through here.
fn go_to(version: Version) {
  if version.design != @design { @change_count += 1 }
  if version.roster != @roster { @selected = none }
  @roster = version.roster
  @refusal = none
  @is_retitling = false
  @saved.set(version.design)
}

// Makes a step for Undo, unless nothing changes.
fn take_step(next: Design, has_same_pieces: Bool = true) {
  if next == @design { return go_to(current()) }
  @history.record(current())
  go_to(Version { design: next, roster: if has_same_pieces { @roster } else { @roster + 1 } })
}

pub fn start_from(start: Design) {
  @selected = none
  take_step(start, has_same_pieces: false)
}

pub fn refuse(sentence: Str) { @refusal = sentence }

pub fn select(piece: Piece?) {
  @selected = piece
  @refusal = none
}

// A piece that's added is then the selected one.
pub fn make(change: Edit) {
  before = pieces_of(@plan)
  edited = change.applied_to(@plan) catch e {
    @refusal = notices.on_refusal(e)
    return
  }

  after = pieces_of(edited)
  take_step(Design { ..@design, layout: edited }, has_same_pieces: after == before)
  if after.first_where(piece => not before.has(piece)) is some(added) { @selected = added }
}

pub fn retitle(text: Str) {
  if not title.fits(text) {
    @refusal = notices.long_title
    return
  }

  next = Design { ..@design, title: text }
  if @is_retitling { go_to(Version { ..current(), design: next }) } else { take_step(next) }
  @is_retitling = true
}

pub fn finish_title() { @is_retitling = false }

pub fn step_back() {
  var earlier = current()
  if @history.undo(edit earlier) { go_to(earlier) }
}

pub fn step_forward() {
  var later = current()
  if @history.redo(edit later) { go_to(later) }
}
