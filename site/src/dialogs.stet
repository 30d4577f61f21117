// Which dialog is open. There's only ever one.
import widgets/dialog

pub type Name = shelf | help | results | question

pub var current: Name? = none

// If the first half of a double click closes a dialog, the second mustn't land on the mat. So the
// mat is out of reach until it has been in view for half a second.
pub var covers_mat = false

task uncover_mat {
  restart on @current

  if @current is not none {
    @covers_mat = true
  } else if @covers_mat {
    _ = await Window.next_frame()
    await sleep(500ms)
    @covers_mat = false
  }
}

pub fn open(name: Name) { @current = name }
pub fn close() { @current = none }

pub fn confirm(title: Str, detail: Str, accept: Str) -> Bool {
  open(:question)
  on_exit(() => close())
  await dialog.confirm(title, detail: detail, accept: accept)
}

// The results wait a moment, so that the last piece is seen on its card first.
pub action open_results_soon() {
  restart if running

  await sleep(900ms)
  if @current is none { @current = :results }
}

pub fn withdraw_results() {
  open_results_soon.stop()
  if @current == Name.results { close() }
}
