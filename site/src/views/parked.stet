// The home-made garages that have been parked, each of which can be opened again.
import ../draft
import ../game
import ../rules/layout { Design }
import ../rules/logbook { key_of }
import ./stamps { Stamps }

pub view ParkedGarages(on.pick: Design) {
  live drafted = key_of(draft.plan)

  if game.logbook.entries.is_empty() {
    <p>"Home-made garages that you've parked will appear here, with their stamps."</p>
  } else {
    <ul class="parked">
      for i, layout in game.logbook.entries.keys() key i {
        entry = game.logbook.entries[layout]
        design = Design { title: entry.title, layout }
        <li>
          <button class="plain list-button" on.click={on.pick(design)}>
            <span>
              <b>{design.name()}</b> if layout == @drafted { <small>" (your draft)"</small> }
            </span>
            <Stamps stamps={entry.stamps}/>
          </button>
        </li>
      }
    </ul>
  }
}
