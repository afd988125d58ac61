// A blend that's misused panics.

import gradient { Display, Painter, Stop, max_coordinate }
import sim
import tasks
import ./model { point }

// Blends 3 pixels of one byte each, with a mask if its size is given.
fn is_refused(display: Display, x: Int, mask_size: Int?) -> Bool {
  sim.allow_panics(1)
  tasks.isolated(() => {
    painter = Painter([Stop { at: 0.0, color: 0xff_ff_ff }], :radial(point(0.0, 0.0), 1.0), display)
    var run = [u8(0x64); 3]
    if mask_size is some(size) {
      painter.blend_masked(x, 0, edit run, List.filled(size, u8(255)))
    } else {
      painter.blend(x, 0, edit run)
    }

    false
  }) catch tasks.StopReport(_) {
    true
  }
}

test "a mask has to be as long as its run" {
  size = each(0..=4)
  expect is_refused(:gray(8), 0, size) == (size != 3)
}

test "a run has to keep to the plane" {
  left_over = each(2, 3)
  expect is_refused(:gray(8), max_coordinate + 1 - left_over, each(none, 3)) == (left_over < 3)
}

test "pixels have to be wide enough for the display" {
  blue = each(2, 3)
  expect is_refused(:rgb(3, 3, blue), 0, each(none, 3)) == (blue > 2)
}
