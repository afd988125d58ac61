// Times blends of dense tables beside other painting, and fails if one takes too long. They take
// turns, so that a slow or busy machine weighs on both alike.

import gradient { Display, Geometry, Painter, Point, Spread, Stop }
import random { Rng }

// Some rows of a screen, blended over one flat color, or filled if there's no coverage.
data Job { painter: Painter, width: Size, height: Size, under: u32, coverage: u8? = 255 }

// The nanoseconds that a pixel takes, in 8 rows from all over the screen.
fn Job.time(self) -> F64 {
  var rows = List.filled(8 * @width, @under)
  start = Clock.monotonic()
  for i in 0..8 {
    edit row = rows[i * @width..(i + 1) * @width]
    y = i * (@height / 8 - 2)
    if @coverage is some(coverage) {
      @painter.blend(0, y, edit row, coverage)
    } else {
      @painter.fill(0, y, edit row)
    }
  }

  (Clock.monotonic() - start).float_seconds() * 1e9 / F64(rows.size)
}

// Whether a job takes at most some times as long as another, each at its best.
fn is_within(name: Str, job: Job, times: F64, other: Job) -> Bool {
  var best = F64.infinity(), other_best = F64.infinity()
  deadline = Clock.monotonic() + 5s
  var rounds = 0

  // A busy spell can hide a job's best time, so it isn't given up on until the deadline.
  while rounds < 25 or best > times * other_best and Clock.monotonic() < deadline {
    (best, other_best) = (min(best, job.time()), min(other_best, other.time()))
    rounds += 1
  }

  Console.print("{name}: {best.to_fixed(0)} ns a pixel, beside {other_best.to_fixed(0)}")
  if best > times * other_best { Log.line("{name} took over {times} times as long") }
  best <= times * other_best
}

// Black stripes with a stop in each pixel, going across the screen or down it.
fn stripes(width: Size, height: Size, is_down: Bool, display: Display, under: u32) -> Job {
  length = if is_down { height } else { width }
  stops = List.filled_by(length + 1, i => {
    Stop { at: F64(i) / F64(length), color: 0, opacity: if i % 4 < 2 { 40 } else { 100 } }
  })

  end = if is_down { Point { x: 0.0, y: F64(length) } } else { Point { x: F64(length), y: 0.0 } }
  painter = Painter(stops, :linear(Point { x: 0.0, y: 0.0 }, end), display)
  Job { painter, width, height, under }
}

// Every background is about as quick as one that the stripes move in every channel.
fn stripes_are_quick(width: Size, height: Size, is_down: Bool) -> Bool {
  usual = stripes(width, height, is_down, :rgb(8, 8, 8), 0xff_80_01)
  var are_quick = true
  for (display, under) in [
    (Display.rgb(8, 8, 8), u32(0xff_80_00)),
    (:gray(8), 0x8d),
    (:gray(4), 15),
  ] {
    name = "stripes {if is_down { "down" } else { "across" }} {width} by {height}, on {display}"
    job = stripes(width, height, is_down, display, under)
    if not is_within(name, job, 3.0, usual) { are_quick = false }
  }

  are_quick
}

fn rings_are_quick() -> Bool {
  grays = List.filled_by(256, i => Stop { at: F64(i) / 255.0, color: i * 0x01_01_01 })
  painter = Painter(grays, :radial(Point { x: 960.0, y: 540.0 }, 4.0), :rgb(5, 6, 5), :repeat)
  blend = Job { painter, width: 1920, height: 1080, under: 0x8410, coverage: 40 }
  is_within("rings", blend, 5.0, Job { ..blend, coverage: none })
}

fn one_of<T: Plain>(edit rng: Rng, choices: [T]) -> T { choices[rng.below(choices.size)] }

// A table of 4,096 stops. Each channel, and the opacity, stays still, flickers or climbs, from a
// value that's often the background's.
fn any_table(edit rng: Rng) -> Job {
  values = List.filled_by(4, _ => one_of(edit rng, [0, 128, 255, 1 + rng.below(254)]))
  habits = List.filled_by(4, _ => (one_of(edit rng, [0, 0, 1, 60]), one_of(edit rng, [1, 2, 4096])))
  stops = List.filled_by(4096, i => {
    ink = List.filled_by(4, c => {
      (step, period) = habits[c]
      (values[c] + if period == 4096 { step * i / 4095 } else { step * (i / period % 2) }) % 256
    })

    Stop { at: F64(i) / 4095.0, color: (ink[0] << 16) | (ink[1] << 8) | ink[2], opacity: ink[3] }
  })

  length = one_of(edit rng, [1.3, 4.1, 97.0, 4095.0, 12_000.0])
  start = Point { x: -length / 2.0, y: -1.0 }
  shape = one_of(edit rng, [
    Geometry.linear(start, Point { x: length / 2.0, y: length / 9.0 }),
    :radial(start, length),
    :sweep(Point { x: 120.0, y: 3000.0 }, -90.0, length / 50.0 - 90.0),
  ])

  display = one_of(edit rng, [Display.rgb(8, 8, 8), :rgb(5, 6, 5), :gray(8), :gray(4)])
  own = (values[0] << 16) | (values[1] << 8) | values[2]
  Job {
    painter: Painter(stops, shape, display, one_of(edit rng, [Spread.repeat, :reflect])),
    width: 240,
    height: 240,
    under: u32(one_of(edit rng, [0, 0xff_ff_ff, own, rng.below(1 << 24)])),
    coverage: one_of(edit rng, [u8(255), 128, 40]),
  }
}

// README.md's limit for such a table is about 75 times what a pixel of the stripes takes.
fn any_table_is_quick() -> Bool {
  var rng = random.new(1), slowest = any_table(edit rng), most = 0.0
  for _ in 0..400 {
    job = any_table(edit rng)
    time = min(job.time(), job.time())
    if time > most { (slowest, most) = (job, time) }
  }

  usual = stripes(1920, 1080, false, :rgb(8, 8, 8), 0xff_80_01)
  is_within("the slowest of 400 tables", slowest, 75.0, usual)
}

fn main() -> u8 {
  verdicts = [
    stripes_are_quick(1920, 1080, is_down: false),
    stripes_are_quick(3840, 2160, is_down: false),
    stripes_are_quick(1920, 1080, is_down: true),
    rings_are_quick(),
    any_table_is_quick(),
  ]

  u8(verdicts.has(false))
}
