// The sign that lights up over the garage once the ship is parked.
import icons { Icon }
import ../game
import ../rules/ticket { Stamp }
import ../words { stamp_name }

// It keeps to the half of the picture that the bay isn't in.
pub view Banner() {
  <div class="banner" class.low={game.level.bay.center.y < 25}>
    <strong>
      if game.had_valet { "Valet parked" } else { "Parked" }
    </strong>
    for stamp in Stamp.all {
      is_earned = game.stamps.has(stamp)
      <span class.won={is_earned}>
        <Icon name={if is_earned { icons.badge_check } else { icons.circle_dashed }}/>
        {stamp_name(stamp)}
      </span>
    }
  </div>
}
