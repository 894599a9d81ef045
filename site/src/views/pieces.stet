// The buttons that add pieces to the draft, and the fields of the one that's selected.
import icons { Icon }
import ../draft
import ../notices { piece_name }
import ../rules/editing { Edit, Piece, next_obstacle, pair_of, pieces_of, place_of, widths_for }
import ../rules/garage { car_length, floor_right }
import ../rules/layout { Obstacle, Pair }
import ../rules/plane { Direction, Point }
import ../rules/pose { Bulk, Change }
import ../words { change_name }

// The arrow keys can then move what's been added.
fn make_on_picture(change: Edit) {
  draft.make(change)
  if draft.refusal is none { Window.focus("blueprint") }
}

pub view Pieces() {
  live pieces = pieces_of(draft.plan)
  live position = @pieces.find_where(piece => draft.selected == some(piece))

  <div class="fields">
    <button on.click={make_on_picture(:add(next_obstacle(draft.plan, :concrete)))}>
      <Icon name={icons.brick_wall}/>"Add wall"
    </button>
    <button on.click={make_on_picture(:add(next_obstacle(draft.plan, :parked_cars)))}>
      <Icon name={icons.car}/>"Add cars"
    </button>
    <button on.click={make_on_picture(:add_gate)}><Icon name={icons.door_open}/>"Add gate"</button>
  </div>
  <div class="choice">
    <select
      aria-label="Selected piece"
      value={Int(@position else -1)}
      on.change={draft.select(@pieces.get(value))}
    >
      <option value="-1">"Select a piece…"</option>
      for i, piece in @pieces key i {
        <option value="{i}">{piece_name(draft.plan, piece)}</option>
      }
    </select>
    if draft.selected is some(piece) and piece is not (:entrance | :bay) {
      <button on.click={make_on_picture(:remove(piece))}>
        <Icon name={icons.trash_2}/>"Remove"
      </button>
    }
  </div>
  if draft.selected is some(piece) {
    <div class="fields" key={@position}>
      match piece {
        :obstacle(index) => <ObstacleFields index={index} obstacle={draft.plan.obstacles[index]}/>
        :mouth(letter) | :twin(letter) => <GateFields pair={pair_of(draft.plan, letter)}/>
        :entrance => {
          <PlaceFields piece={piece}/>
          <label>
            "Ship's size"
            <select value={draft.plan.arrival} on.change={draft.make(:set_arrival(value))}>
              for bulk in Bulk.all { <option value={bulk.name}>{bulk.name}</option> }
            </select>
          </label>
        }
        :bay => <PlaceFields piece={piece}/>
      }
    </div>
  }
}

view ObstacleFields(index: Int, obstacle: Obstacle) {
  if obstacle.material == :concrete {
    <Meters name="Left" length={obstacle.left} on.set={draft.make(:set_edge(index, :left, value))}/>
    <Meters name="Top" length={obstacle.top} on.set={draft.make(:set_edge(index, :up, value))}/>
    <Meters
      name="Right"
      length={obstacle.right}
      on.set={draft.make(:set_edge(index, :right, value))}
    />
    <Meters
      name="Bottom"
      length={obstacle.bottom}
      on.set={draft.make(:set_edge(index, :down, value))}
    />
  } else {
    <PlaceFields piece={:obstacle(index)}/>
    <label>
      "Cars"
      <select
        value={(obstacle.right - obstacle.left) / car_length}
        on.change={draft.make(:set_edge(index, :right, obstacle.left + value * car_length))}
      >
        for count in 1..=(floor_right - obstacle.left) / car_length {
          <option value="{count}">"{count}"</option>
        }
      </select>
    </label>
  }
}

view GateFields(pair: Pair) {
  live twin = pair.gate().exit

  <label>
    "Change"
    <select value={pair.change} on.change={draft.make(:set_change(pair.letter, value))}>
      for change in Change.all {
        <option value={change.name}>{change_name(change)}</option>
      }
    </select>
  </label>
  <label>
    "Facing"
    <select value={pair.facing} on.change={draft.make(:set_facing(pair.letter, value))}>
      for facing in Direction.all { <option value={facing.name}>{facing.name}</option> }
    </select>
  </label>
  <label>
    "Width"
    <select value={pair.width} on.change={draft.make(:set_width(pair.letter, value))}>
      for width in widths_for(pair.change) { <option value="{width}">"{width} m"</option> }
    </select>
  </label>
  <div class="fields">
    <PlaceFields piece={:mouth(pair.letter)}/>
    <PlaceFields piece={:twin(pair.letter)} across="Twin across" down="Twin down"/>
  </div>
  <p class="twin">"The twin faces {@twin.facing.name}, and is {@twin.width} m wide."</p>
}

view PlaceFields(piece: Piece, across: Str = "Across", down: Str = "Down") {
  live at = place_of(draft.plan, piece)

  <Meters
    name={across}
    length={@at.x}
    on.set={draft.make(:place(piece, Point { ..@at, x: value }))}
  />
  <Meters name={down} length={@at.y} on.set={draft.make(:place(piece, Point { ..@at, y: value }))}/>
}

view Meters(name: Str, length: Int, on.set: Int) {
  <label>
    {name}
    <input
      type="number"
      inputmode="numeric"
      value="{length}"
      on.change={
        if value.to_int() is some(meters) {
          on.set(meters)
        } else {
          draft.refuse(notices.not_a_place)
        }
      }
    />
  </label>
}
