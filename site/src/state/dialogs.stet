// Whether Mr. Pry has the letter, and whether a P.S. is being written. Each is a modal dialog.
import ./sound

pub var is_inspecting = false
pub var is_writing = false

pub fn start_inspection() { @is_inspecting = true }

pub fn stop_inspection() {
  @is_inspecting = false
  sound.hush()
}

pub fn start_writing() { @is_writing = true }

pub fn stop_writing() { @is_writing = false }

pub fn close_all() {
  stop_writing()
  stop_inspection()
}
