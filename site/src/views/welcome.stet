// The first screen, which shows until there's a mirror.
import ../rules/curve { Curve }
import ../store
import ./backups { BackupOpener }
import ./cross_section { CrossSection }
import ./mirror_form { MirrorForm }

const pictured = Curve { diameter: 150, focal_ratio: 8, tolerance: 2 }

pub view Welcome() {
  <main>
    <section class="pitch">
      <h1>"You grind the glass. " <em>"It keeps count."</em></h1>
      <CrossSection goal={pictured} microns={700}/>
      <ol>
        <li>
          <strong>"Hit one big key after each spell."</strong>
          " An elbow will do. You're told how far to turn the glass."
        </li>
        <li>
          <strong>"Now and then, measure."</strong>
          " Enter the hollow's depth, or the pits that you see under a magnifier."
        </li>
        <li>
          <strong>"See when you'll get there."</strong>
          " The page learns each grit and stroke, and says when to flip or go finer."
        </li>
      </ol>
      <div class="row">
        <button on.click={store.start_example()}>"Look around with an example"</button>
      </div>
    </section>
    <section class="panel stack">
      <h2>"What are you making?"</h2>
      <MirrorForm/>
      <BackupOpener/>
    </section>
  </main>
}
