// The list that the moon opens: a new night, and then each one that's been parked.
import icons { Icon }
import widgets/dialog { Dialog }
import widgets/list_keys
import ../game
import ../rules/levels { day_shift, title_of }
import ./stamps { Stamps }

pub view Nights(on.pick: Int, on.close) {
  live parked = game.progress.summary_from(day_shift.size)

  // This always leads on to a night that hasn't been parked.
  live new_night = game.progress.first_unparked(max((game.number else 0) + 1, day_shift.size))

  // An entry goes by the number of the level that it opens, since another tab can add to the list.
  live entries = [@new_night].list() + @parked.map(night => night.level)
  var focused: Int? = none

  fn press(event: KeyEvent) {
    move = list_keys.move_for(event.key, :column) else return
    event.prevent_default()
    current = @entries.find_where(number => @focused == some(number))
    next = list_keys.item_after(move, current, @entries.size, :stop, _ => true) else return
    Window.focus("level-{@entries[next]}")
  }

  <Dialog class="nights" aria-label="Nights" on.close={on.close()} on.keydown={press(event)}>
    // If an entry had the focus, a brake or an Enter that's still down would pick it.
    <h2 tabindex="-1" autofocus>"Nights"</h2>
    <ul>
      <Entry number={@new_night} focused={edit @focused} on.pick={on.pick(value)}>
        <b>"New night"</b>
        <Icon name={icons.moon_star}/>
      </Entry>
      for night in @parked key night.level {
        <Entry number={night.level} focused={edit @focused} on.pick={on.pick(value)}>
          <b>{title_of(night.level)}</b>
          <Stamps stamps={night.stamps}/>
        </Entry>
      }
    </ul>
    if @parked.is_empty() {
      <p>"Nights that you've parked will appear here, with their stamps."</p>
    }
    <footer><button on.click={on.close()}>"Close"</button></footer>
  </Dialog>
}

view Entry(number: Int, edit focused: Int?, children: view(), on.pick: Int) {
  <li>
    <button
      id="level-{number}"
      class="plain list-button"
      aria-current={if game.number == some(number) { "true" } else { "false" }}
      on.focus={@focused = number}
      on.click={on.pick(number)}
    >
      children()
    </button>
  </li>
}
