import site

import ./game
import ./views/bench { Bench }
import ./views/mat { Mat }
import ./views/orders { Orders }

const config = site.Config { base: "./" }

view Page() {
  <div class="game">
    <header>
      <h1>"Cut and Knead"</h1>
      <hgroup>
        <h2>{game.level.title}</h2>
        <p>{game.level.blurb}</p>
      </hgroup>
    </header>
    <main>
      <Mat/>
      <Bench/>
      <Orders/>
    </main>
  </div>
}
