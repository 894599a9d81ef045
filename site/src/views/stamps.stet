// The stamps that a garage has earned, as a list of garages shows them.
import icons { Icon }
import ../rules/ticket { Stamp }
import ../words { stamp_name }

pub view Stamps(stamps: [Stamp]) {
  <span class="stamps">
    for stamp in stamps {
      <span><Icon name={icons.badge_check}/>{stamp_name(stamp)}</span>
    }
  </span>
}
