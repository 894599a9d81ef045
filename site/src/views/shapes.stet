// Pictures of the shapes that are on offer for the draft's bay.
import ../draft
import ../notices { shape_name }
import ../rules/bay { Bay }
import ../rules/pose { Bulk }
import ../words { fin_side }
import ./drawing { units }
import ./paint { BayPaint }

pub view Shapes() {
  <div class="shapes" role="group" aria-label="Shapes on offer">
    for bay in draft.report.offers else [] key shape_name(bay.pose) { <Offer bay={bay}/> }
  </div>
  if draft.report.offers is none {
    <p>"Shapes are offered once the mouths and the entrance pass inspection."</p>
  } else if draft.report.offers?.is_empty() == some(true) {
    <p>
      "None yet. The ship has to reach the bay by way of a gate, and the paint has to be clear of walls and cars."
    </p>
  }
  if draft.plan.shape is some(shape) { <p class="chosen">"Chosen: {shape_name(shape)}."</p> }
}

// Half a picture's width. A small bay is drawn smaller, but not so small that its fin is lost.
table reach(bulk: Bulk) -> F64 {
  :small  => 36.0
  :medium => 54.0
  :large  => 80.0
}

view Offer(bay: Bay) {
  live center = bay.model().center()
  live half = reach(bay.pose.bulk)

  <button
    class="plain"
    aria-label="{shape_name(bay.pose)}, par {bay.route.size}"
    aria-pressed={if draft.plan.shape == some(bay.pose) { "true" } else { "false" }}
    on.click={draft.make(:choose(bay.pose))}
  >
    <svg
      viewBox="{units(@center.x) - @half} {units(@center.y) - @half} {2.0 * @half} {2.0 * @half}"
      aria-hidden="true"
    >
      <BayPaint bay={bay}/>
    </svg>
    <small>{bay.pose.bulk.name}</small>
    <small>{fin_side(bay.pose)}</small>
    <b>"par {bay.route.size}"</b>
  </button>
}
