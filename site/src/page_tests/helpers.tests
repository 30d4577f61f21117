// What the page tests share. Places are given in the slab's cells.
import colors { Color }
import test_tabs { BoundingBox, BrowserTab, TestColor, css, open_blank_tab, open_tab, wait }

import ../rules/board { Piece }
import ../rules/catalog { SlabNumber }
import ../rules/clay { Pigment }
import ../rules/cutter { Cutter }
import ../rules/grid
import ../rules/judging
import ../rules/samples { dealt }
import ../rules/shapes { Shape }
import ../rules/slab { Slab }

// The sizes of screen that the layout is tried on. A loop over them ends on the size that a tab
// opens with.
pub const screens: List<(Int, Int)> = [
  // Phones that are upright.
  (320, 640), (390, 700), (390, 844),

  // Phones on their sides.
  (568, 320), (640, 360), (667, 375), (740, 360), (750, 340), (844, 390), (915, 412), (932, 430),

  // Tablets and windows.
  (575, 900), (768, 1024), (800, 600), (900, 700), (1024, 600), (1366, 650), (1280, 800),
]

pub fn open_game(address: Str = "/") -> BrowserTab {
  tab = open_tab(address)
  tab.set_frame_rate(10)
  wait(200ms)
  tab
}

pub fn open_with_save(address: Str, save: Str) -> BrowserTab {
  tab = open_blank_tab()
  store_save(tab, save)
  tab.visit(address)
  tab.set_frame_rate(10)
  wait(200ms)
  tab
}

pub fn stored_save(tab: BrowserTab) -> Text? { tab.stored(:local, "cut-and-knead") }

// Saves as another tab would. A tab that's frozen in the background doesn't hear of that.
pub fn store_save(tab: BrowserTab, save: Str?, is_heard: Bool = true) {
  tab.store(:local, "cut-and-knead", save, is_heard: is_heard)
}

// The canvases are 256 cells wide, of which 8 on each side are the mat.
pub fn to_pixels(tab: BrowserTab, x: F64, y: F64) -> (F64, F64) {
  scale = tab.bounding_box(css("#slab")).width / 256.0
  ((x + 8.0) * scale, (y + 8.0) * scale)
}

pub fn color_on(tab: BrowserTab, canvas: Str, x: Int, y: Int) -> TestColor {
  (across, down) = to_pixels(tab, F64(x) + 0.5, F64(y) + 0.5)
  tab.color_at(css(canvas), across, down)
}

pub fn to_color(pixel: TestColor) -> Color { colors.rgb(u8(pixel.r), u8(pixel.g), u8(pixel.b)) }

pub fn point_to(tab: BrowserTab, x: F64, y: F64) {
  (across, down) = to_pixels(tab, x, y)
  tab.point_at(css("#cutters"), across, down)
}

pub fn drag(tab: BrowserTab, from: (F64, F64), to: (F64, F64)) {
  point_to(tab, from.0, from.1)
  tab.pointer_down()
  point_to(tab, to.0, to.1)
  tab.pointer_up()
}

// The cutter that's in hand, as the canvas describes it to a screen reader.
pub fn held(tab: BrowserTab) -> Cutter? {
  label = tab.name_of(css("#cutters")).replace(",", "").replace("°", "")
  ["The", name, "cutter", "is", "at", x, y, "turned", turn] =
    label.split(' ').list() else return none
  Cutter {
    shape: try Shape.from_name(name),
    x: try x.to_int(),
    y: try y.to_int(),
    turn: try turn.to_int(),
  }
}

pub fn choose(tab: BrowserTab, shape: Shape) { tab.click(css(".name", showing: shape.name)) }

// Picks up a cutter, and turns it and slides it to lie exactly so.
pub fn lay(tab: BrowserTab, goal: Cutter) {
  choose(tab, goal.shape)
  turn = held(tab)?.turn else panic("no cutter is in hand")
  if turn != goal.turn {
    tab.scroll_by(css("#cutters"), 0.0, F64(goal.turn - turn) * 100.0 / 6.0)
  }

  start = held(tab) else panic("no cutter is in hand")
  drag(tab, (F64(start.x), F64(start.y)), (F64(goal.x), F64(goal.y)))
  expect held(tab) == goal
}

// Lays a cutter, presses it, and waits for its piece.
pub fn cut(tab: BrowserTab, cutter: Cutter) {
  lay(tab, cutter)
  tab.click("Press")
  wait(3s)
}

pub fn status(tab: BrowserTab) -> Text { tab.texts(css(".bench [role=status]")).join("") }

pub fn title(tab: BrowserTab) -> Text { tab.texts(css("hgroup h2")).join("") }
pub fn scores(tab: BrowserTab) -> List<Text> { tab.texts(css(".order .score")) }

// The second gauge, which has the recipe or the last try.
pub fn guide(tab: BrowserTab) -> List<Text> { tab.texts(css("#guide .portion")) }

// What a gauge should say of a piece.
pub fn as_words(piece: Piece) -> List<Text> {
  piece.tally.portions().map(portion => "{portion.percent}% {portion.pigment.name}")
}

pub fn press_all_note(tab: BrowserTab) -> Text { tab.texts(css("#press-all-note")).join("") }

// The warnings on each card, which is "" if there are none.
pub fn marks(tab: BrowserTab) -> List<Text> {
  List.filled_by(
    tab.count(css(".order")),
    i => tab.texts(css(".order:nth-child({i + 1}) .mark")).join(", "),
  )
}

// The best stars and the first try, as they're shown by the title.
pub fn by_title(tab: BrowserTab) -> List<Text> { tab.texts(css("hgroup .scores > *")) }

pub fn picked(tab: BrowserTab) -> Text { tab.texts(css(".order.chosen .name")).join("") }

// The button for going back to a best try, which is "" if there's none.
pub fn way_back(tab: BrowserTab) -> Text { tab.texts(css(".go-back button")).join("") }

// Cuts a piece and puts it back.
pub fn try_out(tab: BrowserTab, cutter: Cutter) {
  cut(tab, cutter)
  choose(tab, cutter.shape)
  tab.click("Put back")
}

// A place for the first slab's star that gets this many stars, and is out of the moon's way.
pub fn star_worth(stars: Int) -> Cutter {
  fresh = dealt(1)
  for x in 40..200 by 4 {
    for y in 40..120 by 20 {
      var trial = copy fresh
      star = Cutter { shape: :star, x, y }
      is_cut = trial.press(copy trial.order(:moon).cutter) and trial.press(star)
      if is_cut and trial.stars_for(:star) == stars { return star }
    }
  }

  panic("no place is worth that")
}

pub fn solve(tab: BrowserTab, number: SlabNumber) {
  puzzle = dealt(number)
  for shape in puzzle.shapes() { cut(tab, puzzle.order(shape).cutter) }
  wait(1s)
}

// Lays out these cutters, and waits for all of their pieces and any results.
pub fn cut_all(tab: BrowserTab, cutters: [Cutter]) {
  for cutter in cutters { lay(tab, cutter) }
  tab.click("Press all")
  wait(1500ms * cutters.size + 1s)
}

pub fn start_over(tab: BrowserTab) {
  tab.click("Start over")
  tab.click("Put them all back")
  wait(1s)
}

pub fn has_background(tab: BrowserTab, selector: Str, color: Color) -> Bool {
  style = tab.attribute(css(selector), "style") else ""
  style.contains("rgb({color.red()}, {color.green()}, {color.blue()})")
}

// The pigment at a place, unless that's near a seam, where two are smeared together.
pub fn plain_pigment(slab: Slab, x: Int, y: Int) -> Pigment? {
  pigment = slab.pigments[y * grid.width + x]
  for row in y - 1..=y + 1 {
    for column in x - 1..=x + 1 {
      if slab.pigments[row * grid.width + column] != pigment { return none }
    }
  }

  pigment
}

pub fn nearest_pigment(pixel: TestColor) -> Pigment? {
  Pigment.all.min_by(pigment => judging.difference(pigment.color, to_color(pixel)))
}

// The browser rounds a box's edges to fractions of a pixel.
pub fn is_within(inner: BoundingBox, outer: BoundingBox) -> Bool {
  inner.x >= outer.x - 0.1
    and inner.y >= outer.y - 0.1
    and inner.x + inner.width <= outer.x + outer.width + 0.1
    and inner.y + inner.height <= outer.y + outer.height + 0.1
}
