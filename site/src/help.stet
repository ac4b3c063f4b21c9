import widgets/dialog
import widgets/shortcuts
import ./commands
import ./survey { nudge_angle }

pub view Help(on.close) {
  <dialog.Dialog class="help paper light" aria-label="How to play" on.close={on.close()}>
    <h2 tabindex="-1" autofocus>"How to play"</h2>
    <p>
      "Carve the block so that it rolls over by itself, and floats with the whole cherry above the "
      "brine and its stem upright. Drag a line to slice off everything beyond it. Each slice spends "
      "one cut, and none may touch the cherry."
    </p>
    <p>
      "An angle only counts if the block comes back to it from a {nudge_angle}° nudge each way. "
      "Saltier brine lifts the block higher, and can change its angles altogether."
    </p>
    <p>
      "The arrow points to the angle at which a drop in the chosen tub would end. While you aim, "
      "that's for the carving that the slice would leave. There's no arrow if the block would sink "
      "or never settle."
    </p>
    <div class="columns">
      <section><h3>"Reading the ring"</h3><Legend/></section>
      <section><h3>"Keys"</h3><shortcuts.Sheet commands={commands.all}/></section>
    </div>
    <footer><button on.click={on.close()}>"Close"</button></footer>
  </dialog.Dialog>
}

pub view Legend(has_beads: Bool = true) {
  <ul class="legend">
    <li><i class="bubble"></i>"A bubble shows a side that can float on top."</li>
    <li><i class="beam"></i>"Center one in the beam for an upright stem."</li>
    <li><i class="bubble judged"></i>"It's green if the cherry is dry, or orange if wet."</li>
    <li><i class="arrow"></i>"The arrow and halo show where a drop ends."</li>
    <li>
      <i class="arc"></i>
      "Along an arc, the brine turns the block toward that bubble, but a drop can roll right past."
    </li>
    <li><i class="waterline"></i>"The waterline, at the most upright angle."</li>
    if has_beads {
      <li>
        <i class="bead">"F"</i>
        "A stable angle in another ordered tub. Choose that tub to see where its drop ends."
      </li>
    }
  </ul>
}
