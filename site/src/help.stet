import widgets/dialog
import widgets/shortcuts
import ./commands
import ./entry { book_room }
import ./survey { nudge_angle }

pub view Help(on.close) {
  <dialog.Dialog class="help paper light" aria-label="How to play" on.close={on.close()}>
    <h2 tabindex="-1" autofocus>"How to play"</h2>
    <p>
      "Carve the block so that it rolls over by itself, and floats with the whole cherry above the "
      "brine and its stem upright. Drag a line to slice off everything beyond it. Each slice spends "
      "one cut, and none may touch the cherry. To call off a drag, press Escape, or touch the "
      "picture with a second finger."
    </p>
    <p>
      "An angle only counts if the block comes back to it from a {nudge_angle}° nudge each way. "
      "Saltier brine lifts the block higher, and can change its angles altogether."
    </p>
    <p>
      "The arrow points to the angle at which a drop in the chosen tub would end. While you aim, "
      "that's for the carving that the slice would leave. There's no arrow if the block would sink "
      "or never settle."
    </p>
    <p>
      "To shift a slice that you've taken, pick its number under the picture, and its line shows in "
      "turquoise. The newest is picked to begin with. Deeper takes more ice, and Shallower gives some "
      "back. Each press moves the whole line 1 mm: up or down if it's within 45° of level, and "
      "otherwise sideways."
    </p>
    <p>
      "A shift spends no cut, and leaves your other slices where they are. It calls off a drop, and "
      "the new shape has to be dropped afresh. It's refused if it would touch the cherry, a stone or "
      "a cork, or leave any slice with no ice to take. Undo takes back the last slice whole, so to "
      "take back a shift, press the other button."
    </p>
    <div class="columns">
      <section><h3>"Reading the ring"</h3><Legend/></section>
      <section><h3>"Keys"</h3><shortcuts.Sheet commands={commands.all}/></section>
    </div>
    <OwnOrders/>
    <footer><button on.click={on.close()}>"Close"</button></footer>
  </dialog.Dialog>
}

view OwnOrders() {
  <h3>"Designing an order"</h3>
  <p>
    "New order, in the book, makes a draft that copies the open order. Drag the cherry, the tip of "
    "its stem, a stone or a cork, or type the figures, and the ring follows. You also choose the "
    "title, the outline, the tubs, the cuts and the ice to keep. There's room for three stones and "
    "corks in all. Everything must lie wholly inside the ice, and touch nothing else."
  </p>
  <h3>"Finishing it"</h3>
  <p>
    "Go back and forth between Design and Carve. Changing anything but the title gives a fresh "
    "block. You can press Finish once your drops have earned three stars, unless the uncut block "
    "would pass in every ordered tub. Your slices become the hints. A draft has no hints or link, "
    "and keeps no stars, and a finished order can only be copied."
  </p>
  <h3>"Sending it to a friend"</h3>
  <p>
    "Copy link gives an address that holds the whole of a finished order. Opening it adds the order "
    "to your friend's book, with a fresh block and no stars, or opens the one that they already "
    "have. A link that's damaged, or whose hints don't work, is refused."
  </p>
  <p>
    "The book holds {book_room} of these orders, drafts included, and their stars aren't part of the "
    "score. Delete one there to make room. Its carving and its stars go with it."
  </p>
}

pub view Legend(has_beads: Bool = true) {
  <ul class="legend">
    <li><i class="bubble"></i>"A bubble shows a side that can float on top."</li>
    <li><i class="beam"></i>"Center one in the beam for an upright stem."</li>
    <li><i class="bubble judged"></i>"It's green if the cherry is dry, or orange if wet."</li>
    <li><i class="arrow"></i>"The arrow and halo show where a drop ends."</li>
    <li>
      <i class="arc"></i>
      "Along an arc, the brine turns the block toward that bubble, but a drop can roll right past."
    </li>
    <li><i class="waterline"></i>"The waterline, at the most upright angle."</li>
    if has_beads {
      <li>
        <i class="bead">"F"</i>
        "A stable angle in another ordered tub. Choose that tub to see where its drop ends."
      </li>
    }
  </ul>
}
