// The shelf, from which another slab is chosen.
import browser
import icons { Icon }
import locale
import widgets/dialog

import ../dialogs
import ../paint/drawing
import ../paint/texture
import ../play/current
import ../play/scores
import ../progress
import ../rules/catalog { SlabNumber }
import ../rules/grid
import ../wording

var thumbnails = Map<Int, ImageData>()

pub view Shelf() {
  // Each slab takes a moment to marble, so they're done a frame apart.
  task paint_thumbnails {
    for number in 1..=catalog.course.size {
      if @thumbnails.has(number) { continue }
      _ = await Window.next_frame()
      slab = catalog.level(number).design.slab()
      @thumbnails[number] = drawing.image_of(texture.clay_pixels(slab, 1), grid.width)
    }
  }

  fn pick(number: SlabNumber) {
    current.go_to(number)
    dialogs.close()
  }

  <dialog.Dialog class="shelf" aria-label="Slabs" on.close={dialogs.close()}>
    <header>
      <h2>"Choose a slab"</h2>
      <button class="ghost icon" aria-label="Close" on.click={dialogs.close()}>
        <Icon name={icons.x}/>
      </button>
    </header>
    <ol>
      for number in 1..=catalog.course.size {
        <li><Tile number={number} on.pick={pick(number)}/></li>
      }
    </ol>
    <footer>
      <button on.click={pick(todays_slab())}><Icon name={icons.calendar}/>"Today's slab"</button>
      <button on.click={pick(surprise())}><Icon name={icons.dices}/>"Surprise me"</button>
    </footer>
  </dialog.Dialog>
}

view Tile(number: SlabNumber, on.pick) {
  live level = catalog.level(number)
  live is_open = number == current.number

  // The open slab may have pieces that haven't been served.
  live best = if @is_open { scores.best_stars } else { progress.best_stars(number) }
  live first_try = if @is_open { scores.first_try_stars } else { progress.first_try_stars(number) }

  <button class="plain tile" aria-current={@is_open} autofocus={@is_open} on.click={on.pick()}>
    <canvas
      width={grid.width}
      height={grid.height}
      aria-hidden="true"
      on.mount={await show_thumbnail(element, number)}
    ></canvas>
    <strong>"{number}. {@level.title}"</strong>
    if @best > 0 {
      <small class="best">"★ {@best} of {catalog.most_stars(number)}"</small>
    } else {
      <small>"{@level.design.shapes.size} orders"</small>
    }
    if @first_try is some(stars) {
      <span class="first-try">{wording.first_try(stars, number)}</span>
    }
  </button>
}

// A thumbnail never changes, so only a reset has it painted again.
fn show_thumbnail(canvas: HTMLCanvasElement, number: SlabNumber) {
  await until @thumbnails.has(number)
  loop {
    drawing.pen_of(canvas).put_image_data(@thumbnails[number], 0, 0)
    await drawing.wait_to_repaint(canvas, () => false)
  }
}

fn todays_slab() -> SlabNumber {
  today = locale.local_date(Clock.now()) else return surprise()
  catalog.number_of_day(today) else surprise()
}

// These numbers are too large for the course, and too small to be dates.
pub fn surprise() -> SlabNumber { 100 + Random.below(9900) }
