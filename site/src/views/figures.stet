// Small pictures that several views share.
import colors { Color }
import icons { Icon }

import ../rules/clay { Portion }
import ../rules/shapes { Shape }

pub const cells_across = 82.0

// A piece of clay in one shade. With no color, it's just the outline of one that's still to cut.
pub view Figure(shape: Shape, color: Color?) {
  live points = shape.outline().map(it => "{it.x.to_fixed(1)},{it.y.to_fixed(1)}").join(" ")

  <svg
    class="figure"
    viewBox="{-cells_across / 2.0} {-cells_across / 2.0} {cells_across} {cells_across}"
    aria-hidden="true"
  >
    if color is some(shade) {
      <polygon class="side" points={@points} fill="{shade}"/>
      <polygon class="top" points={@points} fill="{shade}"/>
    } else {
      <polygon class="outline" points={@points}/>
    }
    for i, dimple in shape.dimples() key i { <circle cx={dimple.x} cy={dimple.y} r="2"/> }
  </svg>
}

// The pigments of a mix, side by side and to scale, to go in a bar.
pub view Streaks(portions: [Portion]) {
  for portion in portions {
    <span
      class="clay"
      style.width="{portion.percent}%"
      style.background-color="{portion.pigment.color}"
    ></span>
  }
}

pub view Stars(count: Int) {
  <span class="stars" role="img" aria-label="{count} of 3 stars">
    for place in 0..3 {
      <span class.earned={place < count}><Icon name={icons.star}/></span>
    }
  </span>
}
