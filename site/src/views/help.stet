// The garage's regulations, which explain the game. The list of shortcuts goes in as its children.
import widgets/dialog { Dialog }
import ../rules/pose { Change }
import ../rules/ticket { Stamp }
import ../words { change_name, stamp_name }
import ./gates { ChangeIcon }

table effect(change: Change) -> Str {
  :mirror     => "swaps left and right"
  :flip       => "swaps top and bottom"
  :turn_right => "a quarter turn clockwise"
  :turn_left  => "a quarter turn back"
  :grow       => "doubles it, up to large"
  :shrink     => "halves it, down to small"
}

table condition(stamp: Stamp) -> Str {
  :direct   => "Take no more gates than par."
  :spotless => "Hit nothing while moving toward it at more than 3 m/s. Speed along a wall doesn't count."
  :centered => "Leave at least half the margin on every side."
}

pub view Help(children: view(), on.close) {
  <Dialog class="help" aria-label="Garage regulations" on.close={on.close()}>
    // Otherwise the button gets the focus, and a short window opens scrolled to the end.
    <h2 tabindex="-1" autofocus>"Garage regulations"</h2>
    <p>
      "Fly with the arrow keys or W, A, S and D. Space is the brake, and if you hold it as you steer, you'll creep. "
      "To park, get your fin, dome and hull each into its own part of the bay, and keep still for a second."
    </p>
    <h3>"Gates"</h3>
    <p>
      "Go in at one mouth, and you come out of its twin, changed as the sign says. "
      "Your thrusters change with you. Going back undoes it exactly."
    </p>
    <ul class="changes">
      for change in Change.all {
        <li><ChangeIcon change={change}/><b>{change_name(change)}</b>{effect(change)}</li>
      }
    </ul>
    <h3>"Tows"</h3>
    <p>
      "Tow, or T, takes back the latest gate on your ticket that isn't struck out. "
      "You get your shape back, and are set down a meter in front of the mouth that you went in by, or as near as there's room. "
      "It's listed as a trip back through the gate, so both lines count against par. Your scrapes stay, and there's no tow once you've parked."
    </p>
    <h3>"Stamps"</h3>
    <ul class="conditions">
      for stamp in Stamp.all { <li><b>"{stamp_name(stamp)}."</b>{condition(stamp)}</li> }
    </ul>
    <h3>"The workshop"</h3>
    <p>
      "Make a garage of your own, from nothing or from a copy of this one. Add walls, cars and gates, and move them by dragging, with the arrow keys, or by typing their places. "
      "Then pick the bay's shape, from those that can really get there. "
      "Once it passes inspection, Play opens it, and Share gives a link that holds all of it."
    </p>
    <p>
      "Its stamps belong to its layout and shape, so you can rename it, but any other change makes a new garage. "
      "The workshop lists those that you've parked."
    </p>
    <h3 class="wide-only">"Keys"</h3>
    <div class="wide-only">children()</div>
    <footer><button class="primary" on.click={on.close()}>"Understood"</button></footer>
  </Dialog>
}
