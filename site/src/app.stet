import site
import widgets/dialog
import widgets/toasts

import ./dialogs
import ./keyboard
import ./layout
import ./play/current
import ./progress
import ./sounds
import ./views/bench { Bench }
import ./views/help { Help }
import ./views/mat { Mat }
import ./views/orders { Orders }
import ./views/results { Results }
import ./views/shelf { Shelf }
import ./views/top_bar { TopBar }

const config = site.Config { base: "./" }

// Progress is written only by a function that keeps the claims in rules/saves.stet. The others
// write keys of their own.
claim never uses Storage.set except [progress.play, layout.remember, layout.forget, sounds.toggle]

// A question counts as the one open dialog, so nothing over it can change what it's about.
claim never uses dialog.confirm except [dialogs.confirm]

view Page() {
  <div class="game" on.keydown={keyboard.key_down(event)}>
    <TopBar/>
    <main>
      <div class="at-mat"><Mat key={current.number}/></div>
      <div class="at-bench"><Bench/></div>
      <div class="at-orders"><Orders/></div>
    </main>
    match dialogs.current {
      some(:shelf) => <Shelf/>
      some(:help) => <Help/>
      some(:results) => <Results/>
      some(:question) | none => {}
    }
    <dialog.ConfirmDialog/>
    <toasts.ToastList/>
  </div>
}
