// Which dialog is open. There's only ever one.
import widgets/dialog

pub type Name = shelf | help | results | question

pub var current: Name? = none

pub fn open(name: Name) { @current = name }
pub fn close() { @current = none }

pub fn confirm(title: Str, detail: Str, accept: Str) -> Bool {
  open(:question)
  on_exit(() => close())
  await dialog.confirm(title, detail: detail, accept: accept)
}

// The results wait a moment, so that the last piece is seen on its card first.
pub action open_results_soon() {
  restart if running

  await sleep(900ms)
  if @current is none { @current = :results }
}

pub fn withdraw_results() {
  open_results_soon.stop()
  if @current == Name.results { close() }
}
