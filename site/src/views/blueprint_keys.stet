// What the keys do while the draft's picture has the focus.
import widgets/list_keys
import ../draft
import ../rules/editing { Corner, Edit, Piece, pieces_of }
import ../rules/garage { car_length }
import ../rules/plane { Direction }

pub fn press(event: KeyEvent) {
  if event.ctrl or event.meta or event.alt { return }
  if event.key == " " {
    select_next(if event.shift { :previous } else { :next })
  } else if draft.selected is some(piece) and direction_for(event.key) is some(direction) {
    draft.make(edit_for_arrow(piece, direction, event.shift))
  } else if draft.selected is some(piece) and event.key is "Delete" | "Backspace" {
    draft.make(:remove(piece))
  } else {
    return
  }

  event.prevent_default()
}

table direction_for(key: Str) -> Direction? {
  "ArrowUp"    => :up
  "ArrowRight" => :right
  "ArrowDown"  => :down
  "ArrowLeft"  => :left
  else         => none
}

fn select_next(move: list_keys.Move) {
  pieces = pieces_of(draft.plan)
  current = pieces.find_where(piece => draft.selected == some(piece))
  draft.select(
    list_keys.item_after(move, current, pieces.size, :wrap, _ => true).map(it => pieces[it])
  )
}

fn edit_for_arrow(piece: Piece, direction: Direction, is_resizing: Bool) -> Edit {
  if is_resizing and piece is :obstacle(index) {
    length = if draft.plan.obstacles[index].material == :concrete { 1 } else { car_length }
    return :stretch(index, Corner { is_right: true, is_bottom: true }, direction.by(length))
  }

  :nudge(piece, direction.by(1))
}
