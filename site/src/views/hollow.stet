// How far the hollow has come: its shape now, and its history.
import ../figures
import ../rules/curve { Curve }
import ../rules/forecast { Estimate }
import ../rules/mirror { Mirror, Outlook }
import ../rules/plot
import ./cross_section { CrossSection }
import ./depth_chart { DepthChart }

pub view Hollow(current: Mirror, outlook: Outlook) {
  <div class="hollow">
    <section class="panel stack">
      <hgroup>
        <h2>"The hollow"</h2>
        <p class="muted">"As last measured, and much exaggerated."</p>
      </hgroup>
      if outlook.estimate is some(depth) {
        <CrossSection goal={current.goal} microns={depth.measured}/>
        <Depths goal={current.goal} depth={depth}/>
      } else {
        <p class="empty">"Enter a depth to see its shape."</p>
      }
    </section>
    <section class="panel stack">
      <hgroup>
        <h2>"The way there"</h2>
        <p class="muted">"Depth in millimeters against spells, in each grit's color."</p>
      </hgroup>
      <DepthChart drawn={plot.plot_of(current, outlook)} goal={current.goal}/>
    </section>
  </div>
}

view Depths(goal: Curve, depth: Estimate) {
  <dl>
    <Depth label="Measured" goal={goal} microns={depth.measured}/>
    if depth.unlearned.is_empty() {
      <Depth label="Likely now" goal={goal} microns={depth.microns()}/>
    } else {
      <div><dt>"Likely now"</dt><dd>"Unknown"</dd></div>
    }
    <Depth label="Intended" goal={goal} microns={goal.depth()}/>
  </dl>
}

view Depth(label: Str, goal: Curve, microns: Int) {
  <div>
    <dt>{label}</dt>
    <dd>{figures.depth(microns)}</dd>
    <dd class="ratio">
      {goal.focal_ratio_at(microns).map(ratio => "f/{ratio.to_fixed(1)}") else "Flat"}
    </dd>
  </div>
}
