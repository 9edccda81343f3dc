// The screen that's open while she grinds.
import ../rules/mirror { Mirror }
import ./grit_ladder { GritLadder }
import ./key_row { KeyRow }
import ./spell_key { SpellKey }
import ./turn_dial { TurnDial }

pub view Bench(current: Mirror) {
  <main>
    <h1 class="sr-only">{current.name}</h1>
    <GritLadder current={current}/>
    <div class="at-hand">
      <SpellKey current={current}/>
      <TurnDial spells={current.journal.spell_count()} grit={current.in_use.grit}/>
    </div>
    <KeyRow current={current}/>
  </main>
}
