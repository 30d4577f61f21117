import site
import widgets/dialog

import ./game
import ./views/bench { Bench }
import ./views/mat { Mat }
import ./views/orders { Orders }
import ./views/top_bar { TopBar }

const config = site.Config { base: "./" }

view Page() {
  <div class="game">
    <TopBar/>
    <main>
      <Mat key={game.number}/>
      <Bench/>
      <Orders/>
    </main>
    <dialog.ConfirmDialog/>
  </div>
}
