// The list that the moon opens: a new night, and then each one that's been parked.
import icons { Icon }
import widgets/dialog { Dialog }
import ../game
import ../rules/levels { day_shift, title_of }
import ../words { stamp_name }

pub view Nights(on.pick: Int, on.close) {
  live parked = game.progress.summary_from(day_shift.size)

  // This always leads on to a night that hasn't been parked.
  live new_night = game.progress.first_unparked(max(game.number + 1, day_shift.size))

  <Dialog class="nights" aria-label="Nights" on.close={on.close()}>
    // If an entry had the focus, a brake or an Enter that's still down would pick it.
    <h2 tabindex="-1" autofocus>"Nights"</h2>
    <ul>
      <li>
        <button class="plain" on.click={on.pick(@new_night)}>
          <b>"New night"</b>
          <Icon name={icons.moon_star}/>
        </button>
      </li>
      for night in @parked key night.level {
        <li>
          <button
            class="plain"
            aria-current={if night.level == game.number { "true" } else { "false" }}
            on.click={on.pick(night.level)}
          >
            <b>{title_of(night.level)}</b>
            <span class="stamps">
              for stamp in night.stamps {
                <span><Icon name={icons.badge_check}/>{stamp_name(stamp)}</span>
              }
            </span>
          </button>
        </li>
      }
    </ul>
    if @parked.is_empty() {
      <p>"Nights that you've parked will appear here, with their stamps."</p>
    }
    <footer><button on.click={on.close()}>"Close"</button></footer>
  </Dialog>
}
