// The order cards.
import ../game
import ../rules/shades
import ../rules/shapes { Shape }
import ./figures { Figure }

pub view Orders() {
  <ol class="orders" aria-label="Orders">
    for shape in game.puzzle.shapes() { <Card shape={shape}/> }
  </ol>
}

view Card(shape: Shape) {
  live swatch = game.puzzle.order(shape).color()

  <li class="order" class.chosen={shape == game.chosen}>
    <div class="swatch" style.background-color="{@swatch}"></div>
    <div class="slot"><Figure shape={shape} color={none}/></div>
    <div class="words">
      <button
        class="plain name"
        aria-pressed={shape == game.chosen}
        on.click={
          game.choose(shape)
          Window.focus("cutters")
        }
      >
        "{shades.name_of(@swatch)} {shape.name}"
      </button>
    </div>
  </li>
}
