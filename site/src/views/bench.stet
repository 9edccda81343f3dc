// The screen that's open while she grinds.
import ../commands
import ../rules/mirror { Mirror }
import ./depth_dialog { DepthDialog }
import ./grit_ladder { GritLadder }
import ./guidance { Guidance }
import ./help_dialog { HelpDialog }
import ./hollow { Hollow }
import ./key_row { KeyRow }
import ./log_table { LogTable }
import ./pace_table { PaceTable }
import ./pits_dialog { PitsDialog }
import ./run_table { RunTable }
import ./shelf_dialog { ShelfDialog }
import ./spell_key { SpellKey }
import ./turn_dial { TurnDial }

pub view Bench(current: Mirror) {
  live outlook = current.outlook()

  // The form that started this mirror may have been far down the page.
  task start_at_top { Window.scroll_into_view("masthead") }

  <main>
    <h1 class="sr-only">{current.name}</h1>
    <GritLadder current={current}/>
    <div class="at-hand">
      <SpellKey current={current}/>
      <TurnDial spells={current.journal.spell_count()} grit={current.in_use.grit}/>
      <Guidance current={current} outlook={@outlook}/>
    </div>
    <KeyRow current={current} estimate={@outlook.estimate}/>
    <Hollow current={current} outlook={@outlook}/>
    <PaceTable current={current} progress={@outlook.progress}/>
    <RunTable listed={@outlook.runs}/>
    <LogTable current={current} progress={@outlook.progress}/>
  </main>
  match commands.open_dialog {
    some(:depth) => <DepthDialog current={current} estimate={@outlook.estimate}/>
    some(:pits) => <PitsDialog current={current}/>
    some(:mirrors) => <ShelfDialog/>
    some(:help) => <HelpDialog/>
    none => {}
  }
}
