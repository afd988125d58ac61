// A blend or a packed run that's misused panics.

import gradient { Display, Painter, Stop, max_coordinate }
import sim
import tasks
import ./model { point }

fn white(display: Display) -> Painter {
  Painter([Stop { at: 0.0, color: 0xff_ff_ff }], :radial(point(0.0, 0.0), 1.0), display)
}

// Blends 3 pixels of one byte each, with a mask if its size is given.
fn is_refused(display: Display, x: Int, mask_size: Int?) -> Bool {
  sim.allow_panics(1)
  tasks.isolated(() => {
    painter = white(display)
    var run = [u8(0x64); 3]
    if mask_size is some(size) {
      painter.blend_masked(x, 0, edit run, List.filled(size, u8(255)))
    } else {
      painter.blend(x, 0, edit run)
    }

    false
  }) catch tasks.StopReport(_) {
    true
  }
}

test "a mask has to be as long as its run" {
  size = each(0..=4)
  expect is_refused(:gray(8), 0, size) == (size != 3)
}

test "a run has to keep to the plane" {
  left_over = each(2, 3)
  expect is_refused(:gray(8), max_coordinate + 1 - left_over, each(none, 3)) == (left_over < 3)
}

test "pixels have to be wide enough for the display" {
  blue = each(2, 3)
  expect is_refused(:rgb(3, 3, blue), 0, each(none, 3)) == (blue > 2)
}

type Call = fill | blend | masked(Size)

// Each call, for a run of this many pixels.
fn calls(count: Size) -> List<Call> { [:fill, :blend, :masked(count)] }

fn Call.is_refused(self, display: Display, x: Int, count: Size, byte_count: Size) -> Bool {
  sim.allow_panics(1)
  tasks.isolated(() => {
    var bytes = List.filled(byte_count, u8(0x64))
    match self {
      :fill => white(display).fill_packed(x, 0, count, edit bytes)
      :blend => white(display).blend_packed(x, 0, count, edit bytes)
      :masked(size) =>
        white(display).blend_packed_masked(x, 0, count, edit bytes, List.filled(size, u8(255)))
    }

    false
  }) catch tasks.StopReport(_) {
    true
  }
}

test "packed pixels have to have 1, 2 or 4 bits" {
  (display, is_packable) = each<(Display, Bool)>(
    (:gray(1), true),
    (:gray(2), true),
    (:gray(3), false),
    (:gray(4), true),
    (:gray(8), false),
    (:rgb(1, 1, 1), false),
    (:rgb(1, 2, 1), true),
    (:rgb(5, 6, 5), false),
  )

  count = each(0, 8)
  expect each(calls(count)).is_refused(display, 0, count, 16) == not is_packable
}

test "a packed run needs every byte that one of its pixels is in" {
  (bits, x, count, needed) = each(
    (1, 0, 16, 2),
    (1, 0, 17, 3),
    (1, 7, 1, 1),
    (1, 7, 2, 2),
    (1, -1, 2, 2),
    (2, 5, 3, 1),
    (2, -3, 4, 2),
    (4, 1, 2, 2),
    (4, -2, 2, 1),
    (1, 3, 0, 0),
  )

  byte_count = each(0..=3)
  expect each(calls(count)).is_refused(:gray(bits), x, count, byte_count) == (byte_count < needed)
}

test "a packed run has to keep to the plane" {
  left_over = each(2, 3)
  expect each(calls(3)).is_refused(:gray(1), max_coordinate + 1 - left_over, 3, 2)
    == (left_over < 3)
}

test "a packed run's mask has one coverage for each pixel" {
  size = each(0, 1, 7, 8, 9, 16)
  expect Call.masked(size).is_refused(:gray(1), each(0, 3), 8, 2) == (size != 8)
}
