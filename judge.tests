import sim
import ./band { band_slopes }
import ./geometry { Geometry }
import ./mix { mixed }
import ./ramp { Spread, Stop }
import ./tests/model {
  Backdrop, Scene, any_display, any_scene, any_strength, point, table_of, translucent,
}
import ./tests/plans { plan_of }

fn Judge.site(self, plan: Plan, x: Int, y: Int, backdrop: Backdrop) -> Site {
  Site {
    index: plan.ramp.locate(plan.field.position(x, y)).index,
    under: channels(c => plan.layout.level(backdrop.pixel, c)),
    coverage: backdrop.coverage,
    pace: @paces(plan.field, x, y)[0],
  }
}

// A pixel that's blended with no shortcuts, by always searching for its bands.
fn Judge.searched_pixel(self, plan: Plan, x: Int, y: Int, backdrop: Backdrop) -> u32 {
  site = @site(plan, x, y, backdrop)
  segment = plan.ramp.segments[site.index]
  fraction = segment.lane_fraction(plan.ramp.place(plan.field.position(x, y)).1)
  levels = channels(c => {
    level = mixed(segment, c, fraction, site.coverage, site.under[c])
    is_speckled = is_dithered_by_search(plan, @surroundings, site, c)
    (level + if is_speckled { lane_thresholds(:blend, x, y, true)[0] } else { u32(one_level / 2) })
      >> level_bits
  })

  plan.layout.pack(levels[0], levels[1], levels[2])
}

// Each of its channels, and its opacity, wanders by steps of its own size and rests between them.
fn any_table(count: Int) -> List<Stop> {
  var values = List.filled_by(4, _ => any_strength())
  habits = List.filled_by(4, _ => (sim.one_of([0, 1, 1, 3, 40]), sim.one_of([1, 2, 6, 30])))
  table_of(count, _ => {
    for c, (step, rarity) in habits {
      if Sim.below(rarity) == 0 {
        values[c] = (values[c] + step * sim.one_of([1, 1, -1])).clamp(0, 255)
      }
    }

    ((values[0] << 16) | (values[1] << 8) | values[2], values[3])
  })
}

test "a blend's shortcuts give every pixel what its bands do" (_seed: u64) {
  (drawn, left, row) = any_scene(150)
  (center, length) = (point(70.0, 0.0), F64(1 + Sim.below(200)))
  table = Scene {
    ..drawn,
    stops: any_table(2 + Sim.below(120)),
    geometry: sim.one_of([
      Geometry.linear(center, point(70.0 + length, 9.0)),
      :radial(center, length),
      :sweep(center, 0.0, length),
    ]),
  }

  (scene, x, y) = sim.one_of([(drawn.with_any_opacities(), left, row), (table, 0, Sim.below(40))])
  trace((scene, x, y))
  (plan, painter) = (plan_of(scene), scene.painter())
  judge = Judge(plan)
  under = List.filled_by(150, _ => u32(Sim.below(1 << painter.pixel_bits())))
  mask = List.filled_by(150, _ => u8(any_strength()))
  var run = copy under
  painter.blend_masked(x, y, edit run, mask)
  for k, pixel in run {
    if mask[k] == 255 and scene.stops.all(stop => stop.opacity == 255) {
      expect pixel == scene.row(x + k, y, 1)[0]
    } else {
      expect pixel
        == judge.searched_pixel(plan, x + k, y, Backdrop { pixel: under[k], coverage: mask[k] })
    }
  }
}

test "over black, a table whose stops are two pixels apart is judged just as its fill is" (
  _seed: u64,
) {
  count = 2 + Sim.below(60)
  radius = F64(count - 1) * F64(201 + Sim.below(300)) / 100.0
  scene = Scene {
    stops: any_table(count),
    geometry: :radial(point(0.0, 0.5), radius),
    display: any_display(),
    spread: sim.one_of(Spread.all),
  }

  trace(scene)
  plan = plan_of(scene)
  judge = Judge(plan)
  for x in 0..10 * count by 2 {
    site = judge.site(plan, x, 0, Backdrop { pixel: 0 })
    for c, reach in plan.styles[site.index].dither_from {
      if may_differ(plan, site.index, c) { continue }
      expect is_dithered_by_search(plan, judge.surroundings, site, c) == (reach == 0)
    }
  }
}

// A blend judges in floats, so it may also dither a radial band that's all but two pixels wide. A
// constant channel then goes with that one, unless a slow one has it dithered anyway.
fn may_differ(plan: Plan, index: Size, c: Channel) -> Bool {
  is_borderline = channels(b => 1.999_99 < 1.0 / plan.ramp.segments[index].slope(b) / 256.0 < 2.0)
  if is_borderline[c] { return true }

  is_borderline.has(true)
    and band_slopes(plan.ramp.segments)[index][c] == 0.0
    and plan.styles[index].dither_from[c] != 0
}

test "a band that's all but two pixels wide only sways its own channel, and a constant one" {
  // Red's bands are 1.9999999 pixels wide. Green is fast or slow, and blue is constant.
  (green, in_fill, swayed) = each(
    (0xff, [false, false, false], [true, false, true]),
    (0x40, [false, true, true], [true, false, false]),
  )

  plan = plan_of(Scene {
    stops: translucent([(0.0, 0, 254), (1.0, 0xfe_00_00 | (green << 8), 254)]),
    geometry: :radial(point(0.0, 0.5), 506.007_812_5),
    display: :rgb(8, 8, 8),
  })

  judge = Judge(plan)
  site = judge.site(plan, 100, 0, Backdrop { pixel: 0 })
  for c, reach in plan.styles[site.index].dither_from {
    expect (reach == 0) == in_fill[c]
    expect (is_dithered_by_search(plan, judge.surroundings, site, c) != in_fill[c]) == swayed[c]
    expect may_differ(plan, site.index, c) == swayed[c]
  }
}

test "a slow table is dithered throughout, however its stops crowd or its values jitter" (
  _seed: u64,
) {
  blank = Scene { stops: [], geometry: :radial(point(0.0, 0.0), 1.0), display: any_display() }
  deepest = blank.depths().max() else panic("there's a channel")

  // In steps of opacity. Its result rises by under a level in 10 pixels, and jitters by half of
  // one.
  (rise, jitter) = (Sim.below(1 << min(11 - deepest, 7)), (1 << min(8 - deepest, 6)) / 2)
  (color, least) = (Sim.below(1 << 24), Sim.below(256 - rise - jitter))

  // No two stops share a position, since a hard edge would end the stretch.
  count = sim.one_of([100, 1000, 2 + Sim.below(3000)])
  var places = List.filled_by(count, i => sim.one_of([i * 25_600 / count, Sim.below(25_600)]))
  places.sort()
  places.dedup()
  jitters = sim.one_of([0, jitter])
  stops = places.map(place => {
    opacity = least + rise * place / 25_600 + Sim.below(jitters + 1)
    Stop { at: F64(place) / 25_600.0, color, opacity }
  })

  geometry = sim.one_of([
    Geometry.linear(point(0.0, 0.0), point(96.0, 9.0)),
    :radial(point(-4.0, 3.0), 100.0),
    :sweep(point(48.0, 300.0), -100.0, -80.0),
  ])

  plan = plan_of(Scene { ..blank, stops, geometry, spread: sim.one_of(Spread.all) })
  judge = Judge(plan)
  for x in 8..88 {
    pixel = u32(Sim.below(1 << plan.layout.bits))
    site = judge.site(plan, x, 0, Backdrop { pixel, coverage: sim.one_of([u8(200), 128, 40]) })
    for c in 0..3 {
      expect is_dithered_by_search(plan, judge.surroundings, site, c)
    }
  }
}
