// The form that describes a mirror, for a new one or for one that's already begun.
import unicode
import ../figures
import ../rules/curve { Curve, Diameter, FocalRatio, Percent }
import ../rules/kit { usual_kit }
import ../rules/mirror { Mirror }
import ../rules/setup { Grit }
import ../store

const usual_goal = Curve { diameter: 150, focal_ratio: 8, tolerance: 2 }

pub view MirrorForm(edited: Mirror? = none, can_cancel: Bool = false, on.done) {
  var name: Text = edited?.name else ""
  var diameter: Diameter? = (edited?.goal else usual_goal).diameter
  var focal_ratio: FocalRatio? = (edited?.goal else usual_goal).focal_ratio
  var tolerance: Percent? = (edited?.goal else usual_goal).tolerance
  var typed_depth = "0"
  var ticked = Grit.all.filter(grit => (edited?.kit else usual_kit).has(grit))

  live goal = goal_from(@diameter, @focal_ratio, @tolerance)
  live depth = figures.read_depth(@typed_depth)
  live owned = kit.kit_of(@ticked)

  fn submit() {
    chosen_goal = @goal else return
    chosen_kit = @owned else return
    trimmed = unicode.trim(@name)
    chosen_name = if trimmed.is_empty() { "My mirror" } else { trimmed }
    match edited {
      some(existing) => store.redesign(existing.id, chosen_name, chosen_goal, chosen_kit)
      none => store.start_mirror(chosen_name, chosen_goal, chosen_kit, @depth else return)
    }

    on.done()
  }

  <form on.submit={submit()}>
    <label>
      "Name"
      <input maxlength="40" placeholder="My mirror" autofocus={can_cancel} value={edit @name}/>
    </label>
    <div class="fields">
      <label>"Diameter in mm" <input inputmode="numeric" value={edit @diameter}/></label>
      <label>"Focal ratio" <input inputmode="decimal" value={edit @focal_ratio}/></label>
      <label>"Tolerance in %" <input inputmode="numeric" value={edit @tolerance}/></label>
      if edited is none {
        <label>"Depth now in mm" <input inputmode="decimal" value={edit @typed_depth}/></label>
      }
    </div>
    <p class="summary" class.warning={@goal is none or @depth is none} role="status">
      if @diameter is none {
        "Give a diameter from 50 to 1000 mm, as a whole number."
      } else if @focal_ratio is none {
        "Give a focal ratio from 2 to 20, such as 6.5."
      } else if @tolerance is none {
        "Give a tolerance from 1 to 10%, as a whole number."
      } else if @depth is none {
        {figures.depth_hint}
      } else if @goal is some(goal) {
        "A focal length of {goal.focal_length()} mm needs a hollow "
        <strong>{figures.depth(goal.depth())}</strong>
        " deep, give or take {figures.depth(goal.leeway())}."
      }
    </p>
    <fieldset>
      <legend>"The grits that you have"</legend>
      <div class="kit">
        for grit in Grit.all {
          <label>
            <input
              type="checkbox"
              checked={@ticked.has(grit)}
              on.change={
                if checked { @ticked.push(grit) } else { @ticked.retain(it => it != grit) }
              }
            />
            {grit.label}
          </label>
        }
      </div>
      <p class="kit-problem warning" role="status">
        if @owned is none {
          "Tick a grit of 15 µm or finer. Coarser ones leave the glass too rough to polish."
        }
      </p>
    </fieldset>
    <footer>
      if can_cancel {
        <button type="button" on.click={on.done()}>"Cancel"</button>
      }
      <button class="primary" disabled={@goal is none or @depth is none or @owned is none}>
        if edited is none { "Start grinding" } else { "Save changes" }
      </button>
    </footer>
  </form>
}

fn goal_from(diameter: Diameter?, focal_ratio: FocalRatio?, tolerance: Percent?) -> Curve? {
  Curve { diameter: try diameter, focal_ratio: try focal_ratio, tolerance: try tolerance }
}
