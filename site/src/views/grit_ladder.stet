// The stages from coarse to fine, each with its count. Pressing one changes to its grit.
import ../commands
import ../rules/mirror { Mirror }
import ./speckle

pub view GritLadder(current: Mirror) {
  live grits = current.grits_on_bench()

  <div class="ladder" class.crowded={@grits.size > 8} role="group" aria-label="Grit">
    for grit in @grits {
      count = current.journal.stage_count(grit)
      <button
        class="plain"
        class.used={count > 0}
        class.outside={not current.kit.has(grit)}
        aria-label={grit.label}
        aria-describedby="count-{grit.name} outside-{grit.name}"
        aria-pressed={grit == current.in_use.grit}
        data-grit={grit.name}
        on.click={commands.change_grit(grit)}
      >
        <svg viewBox="-22 -22 44 44" aria-hidden="true">
          <circle r="21"/>
          <path
            d={speckle.dots(speckle.grain_count(grit), 17.0)}
            stroke-width={speckle.grain_size(grit)}
          />
        </svg>
        <span>
          <strong>{grit.label}</strong>
          <small id="count-{grit.name}">{count.with_noun("spell", "spells")}</small>
        </span>
        if not current.kit.has(grit) { <em id="outside-{grit.name}">"Outside kit"</em> }
      </button>
    }
  </div>
}
