// The plan, in a frame that zooms.
import extra/zoomable { Zoomable }
import ../wrenmouth/plan { plan_height, plan_width }
import ./scenery { PlaceNames, Scenery }

pub view StreetPlan() {
  <section class="card plan" aria-label="Street plan">
    <Zoomable label="Street plan of Wrenmouth" most={4.0}>
      <svg viewBox="0 0 {plan_width} {plan_height}" role="img" aria-label="Wrenmouth">
        <Scenery/>
        <PlaceNames/>
      </svg>
    </Zoomable>
  </section>
}
