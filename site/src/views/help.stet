// How to play.
import icons { Icon }
import widgets/dialog
import widgets/shortcuts

import ../dialogs
import ../keyboard
import ../rules/clay { Pigment, Tally }
import ../rules/shades

const examples = [
  Tally { yellow: 1, blue: 1 },
  Tally { red: 1, yellow: 2 },
  Tally { red: 1, blue: 1, white: 1 },
  Tally { red: 1, yellow: 1, black: 1 },
]

pub view Help() {
  <dialog.Dialog class="help" aria-label="How to play" on.close={dialogs.close()}>
    <header>
      <h2>"How to play"</h2>
      <button class="ghost icon" aria-label="Close" on.click={dialogs.close()}>
        <Icon name={icons.x}/>
      </button>
    </header>
    <ol>
      <li><strong>"Pick an order card."</strong>" Its cutter comes out onto the slab."</li>
      <li>
        <strong>"Slide and turn the cutter"</strong>
        " until it holds the right mix. Turn it by its ring, the wheel or a second finger."
      </li>
      <li>
        <strong>"Press."</strong>
        " The piece kneads itself into one shade. A match of 85% fills the order, 91% gets two stars, and 96% gets three."
      </li>
      <li>
        <strong>"Mind the holes."</strong>
        " A cutter needs uncut clay, so leave some for the other orders. You can pick any card and put its piece back."
      </li>
    </ol>
    <h3>"Only the proportions count"</h3>
    <div class="examples">
      for i, tally in examples key i { <Example tally={tally}/> }
    </div>
    <div class="keys">
      <h3>"Keys"</h3>
      <shortcuts.Sheet commands={keyboard.commands}/>
      <p class="muted">"Hold Shift for larger steps. A double click presses, too."</p>
    </div>
  </dialog.Dialog>
}

view Example(tally: Tally) {
  <p>
    for pigment in Pigment.all {
      for _ in 0..tally.count(pigment) {
        <span
          class="ball"
          role="img"
          aria-label={pigment.name}
          style.background-color="{pigment.color}"
        ></span>
      }
    }
    <span class="arrow">"→"</span>
    <span class="ball mixed" style.background-color="{tally.kneaded()}"></span>
    {shades.name_of(tally.kneaded())}
  </p>
}
