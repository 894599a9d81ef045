import json
import test_tabs { BrowserTab, css }
import ./helpers/drags { picture }
import ./helpers/layouts { two_rooms, wall_at }
import ./helpers/page { open_draft, open_workshop, readout, saved_draft }
import ./rules/layout { Layout, Obstacle }

with test_tabs

type Move = nudge | remove | add_wall | add_gate | start_over | undo | redo | other_tab

// Each move is made with some piece selected.
type Moves = List<(u8, Move)> where it.size <= 10

// A model that gives each piece a name for life. `names` is in the order of the list of pieces.
data Cast { names: List<Int>, past: List<List<Int>> = [], future: List<List<Int>> = [] }

fn Cast.step_to(edit self, names: [Int]) {
  @past.push(@names)
  @future.clear()
  @names = names
}

fn selected_index(tab: BrowserTab) -> Int {
  tab.value("Selected piece").to_int() else panic("no number")
}

fn labels(tab: BrowserTab) -> List<Text> { tab.texts(css(".choice option"))[1..].list() }

// The other tab leaves as many walls as there were, and none of them in the same place in the list.
fn swap_a_wall(tab: BrowserTab, edit cast: Cast, name: Int) {
  var theirs = saved_draft(tab)
  if theirs.layout.obstacles.is_empty() { return }
  _ = cast.names.remove(cast.names.size - theirs.layout.obstacles.size)
  cast = Cast { names: cast.names + [name] }
  _ = theirs.layout.obstacles.remove(0)
  theirs.layout.obstacles.push(wall_at(70, 40, 71, 41))
  theirs.title = "{name}"
  tab.store(:local, "draft", json.encode(theirs))
}

// Any name from `fresh` up is unused.
fn play(tab: BrowserTab, edit cast: Cast, move: Move, fresh: Int) {
  (before, place) = (saved_draft(tab), selected_index(tab))
  var names = copy cast.names
  match move {
    :nudge => tab.press_in(picture, "down")
    :remove => {
      tab.press_in(picture, "delete")
      gone = names[place]
      if place >= 2 { names.retain(name => name != gone) }
    }
    :add_wall => {
      tab.click("Add wall")
      names.push(fresh)
    }
    :add_gate => {
      tab.click("Add gate")
      for _ in 0..2 { names.insert(selected_index(tab), fresh) }
    }
    :start_over => {
      tab.click("Copy the open garage")

      // It has two gates, and five walls and rows of cars.
      names = [0, 1].list() + [0, 0, 1, 1, 2, 3, 4, 5, 6].map(it => fresh + it)
    }
    :undo => {
      tab.click("Undo")
      cast.future.push(replace(edit cast.names, cast.past.pop() else return))
      return
    }
    :redo => {
      tab.click("Redo")
      cast.past.push(replace(edit cast.names, cast.future.pop() else return))
      return
    }
    :other_tab => return swap_a_wall(tab, edit cast, fresh)
  }

  if saved_draft(tab) != before { cast.step_to(names) }
}

test "after Undo, Redo or another tab's edit, the selection is the same piece or none" (
  moves: Moves,
) {
  set_time_limit(120s)

  // The entrance is in a wall, which spares each edit a search for routes.
  walls = [wall_at(38, 2, 42, 30), wall_at(10, 10, 30, 14), wall_at(50, 30, 60, 31)]
  tab = open_draft(Layout { ..two_rooms(), obstacles: walls })
  var cast = Cast { names: [0, 1, 2, 2, 3, 3, 4, 5, 6] }
  for turn, (pick, move) in moves + [(8, :undo), (6, :undo), (7, :redo)] {
    place = cast.names.size - 1 - Int(pick) % cast.names.size
    tab.type("Selected piece", labels(tab)[place])
    before = copy cast.names
    play(tab, edit cast, move, 10 * (turn + 1))
    expect labels(tab).size == cast.names.size
    if move is :undo | :redo | :other_tab and selected_index(tab) >= 0 {
      expect cast.names[selected_index(tab)] == before[place]
    }

    // Undoing a move or a resize costs nobody their selection.
    if move is :undo | :redo and cast.names == before { expect selected_index(tab) == place }
  }
}

test "another tab's edit drops the selection even if the workshop is closed, or the tab is hidden" {
  is_hidden = each(false, true)
  tab = open_draft(two_rooms())
  tab.type("Selected piece", "Wall 1")
  if is_hidden { tab.hide() } else { tab.click("Close") }
  theirs = Layout { ..two_rooms(), obstacles: each(List<Obstacle>(), [wall_at(5, 5, 6, 6)].list()) }
  tab.store(:local, "draft", json.encode(Design { title: "", layout: theirs }))
  if is_hidden { tab.show() } else { tab.click("Workshop") }
  tab.press_in(picture, "delete")
  expect selected_index(tab) == -1 and saved_draft(tab).layout == theirs
}

test "Undo keeps the selection past a move and a title, and drops it with the piece" {
  tab = open_workshop()
  tab.click("Add wall")
  tab.type("Title", "Mine")
  tab.press_in(picture, "right")
  expect readout(tab) == "Wall 1: (31, 8) to (41, 10)"
  for title_left in ["Mine", ""] {
    tab.click("Undo")
    expect readout(tab) == "Wall 1: (30, 8) to (40, 10)" and tab.value("Title") == title_left
  }

  tab.click("Undo")
  expect saved_draft(tab).layout.obstacles.is_empty() and selected_index(tab) == -1
  tab.click("Redo")
  expect saved_draft(tab).layout.obstacles == [wall_at(30, 8, 40, 10)] and selected_index(tab) == -1
}
