// How to play.
import icons { Icon }
import widgets/dialog
import widgets/shortcuts

import ../dialogs
import ../keyboard
import ../rules/clay { Pigment, Tally }
import ../rules/shades

const examples = [
  Tally { yellow: 1, blue: 1 },
  Tally { red: 1, yellow: 2 },
  Tally { red: 1, blue: 1, white: 1 },
  Tally { red: 1, yellow: 1, black: 1 },
]

pub view Help() {
  <dialog.Dialog class="help" aria-label="How to play" on.close={dialogs.close()}>
    <header>
      <h2>"How to play"</h2>
      <button class="ghost icon" aria-label="Close" on.click={dialogs.close()}>
        <Icon name={icons.x}/>
      </button>
    </header>
    <ol>
      <li><strong>"Pick an order card."</strong>" Its cutter comes out onto the slab."</li>
      <li>
        <strong>"Slide and turn the cutter"</strong>
        " until it holds the right mix. Turn it by its ring, the wheel or a second finger."
      </li>
      <li>
        <strong>"Press."</strong>
        " The piece kneads itself into one shade. A match of 85% fills the order, 91% gets two stars, and 96% gets three."
      </li>
      <li>
        <strong>"Mind the holes."</strong>
        " A cutter needs uncut clay, so leave some for the other orders. You can pick any card and put its piece back."
      </li>
      <li>
        <strong>"Try for more."</strong>
        " An order's best try is the best piece that you've put back. If you do no better, a button such as “Back to 94%” brings it back, so long as no other piece has its clay. That isn't a press or a hint. Start over, a reload or another slab forgets your best tries."
      </li>
    </ol>
    <h3>"Plan the whole slab"</h3>
    <ul>
      <li>
        <strong>"Lay out your cutters."</strong>
        " Each has its card's color, and the bar on its card shows the mix inside it. Two cutters clash if they share any clay, though their outlines may graze. One that clashes or is over a hole gets a warning sign. A clash doesn't stop a single Press."
      </li>
      <li>
        <strong>"Press all"</strong>
        " cuts with every cutter that's out, once there are two or more and none has a warning. Each piece counts as one press, and can be put back by itself."
      </li>
      <li>
        <strong>"Each slab has one first try."</strong>
        " It ends when every order has a piece, or at your first Put back, your first hint, or a Start over that puts back a piece. Its score is the stars of the pieces that you had then, and never changes. Moving or clearing cutters, reloading and the free recipes of slabs 1 to 3 don't end it. A slab that you played before there were first tries has none."
      </li>
    </ul>
    <h3>"Only the proportions count"</h3>
    <div class="examples">
      for i, tally in examples key i { <Example tally={tally}/> }
    </div>
    <div class="keys">
      <h3>"Keys"</h3>
      <shortcuts.Sheet commands={keyboard.commands}/>
      <p class="muted">"Hold Shift for larger steps. A double click presses, too."</p>
    </div>
  </dialog.Dialog>
}

view Example(tally: Tally) {
  <p>
    for pigment in Pigment.all {
      for _ in 0..tally.count(pigment) {
        <span
          class="clay ball"
          role="img"
          aria-label={pigment.name}
          style.background-color="{pigment.color}"
        ></span>
      }
    }
    <span class="arrow">"→"</span>
    <span class="clay ball mixed" style.background-color="{tally.kneaded()}"></span>
    {shades.name_of(tally.kneaded())}
  </p>
}
