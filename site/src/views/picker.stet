// A button for each day garage, with a pip for each stamp that it has earned, and then the moon
// and the workshop.
import icons { Icon }
import ../game
import ../rules/levels { day_shift, is_night }
import ../rules/ticket { Stamp }
import ./header_button { HeaderButton }

pub view Picker(on.pick: Int, on.nights, on.workshop) {
  <nav class="picker" aria-label="Garages">
    for index, level in day_shift key index {
      stamps = Stamp.all.count(stamp => game.progress.has_stamp(index, stamp))
      is_parked = game.progress.has_parked(index)
      standing = if is_parked { ", parked with {stamps.with_noun("stamp", "stamps")}" } else { "" }
      <HeaderButton
        class="plain"
        class.parked={is_parked}
        aria-label="{index + 1}. {level.title}{standing}"
        aria-current={if game.number == some(index) { "true" } else { "false" }}
        data-tip={level.title}
        on.press={on.pick(index)}
      >
        "{index + 1}"
        <span class="pips">
          for pip in 0..Stamp.all.size { <i class.lit={pip < stamps}></i> }
        </span>
      </HeaderButton>
    }
    <HeaderButton
      class="plain"
      aria-label="Night shift"
      aria-current={if game.number is some(open) and is_night(open) { "true" } else { "false" }}
      aria-haspopup="dialog"
      data-tip="Night shift: a new garage, or one that you've parked"
      on.press={on.nights()}
    >
      <Icon name={icons.moon_star}/>
    </HeaderButton>
    <HeaderButton
      class="plain workshop"
      aria-label="Workshop"
      aria-current={if game.number is none { "true" } else { "false" }}
      aria-haspopup="dialog"
      data-tip="Workshop: make a garage of your own, and share it"
      on.press={on.workshop()}
    >
      <Icon name={icons.hammer}/>
      <span class="tool-name">"Workshop"</span>
    </HeaderButton>
  </nav>
}
