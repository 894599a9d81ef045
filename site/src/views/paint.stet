// The bay, as it's painted. Its lettering went through the same gates as its outline.
import ../rules/bay { Bay }
import ../rules/ship { Part }
import ./drawing { Box, placement }
import ./saucer { Silhouette }

pub view BayPaint(bay: Bay) {
  <g class="bay">
    // The slots' fillings cover the lines where they meet, which leaves one outline.
    <g class="line" stroke-width={2 + bay.pose.bulk.step}>
      for part in Part.all { <Box area={bay.slot(part)} rx={bay.pose.bulk.step}/> }
    </g>
    <g class="slots">
      for part in Part.all { <Box area={bay.slot(part)} rx={bay.pose.bulk.step}/> }
    </g>
    <g class="stencil" transform={placement(bay.model())}>
      <Silhouette/>
      <text y="7.3">"RESERVED"</text>
    </g>
  </g>
}
