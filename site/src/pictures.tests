import test_tabs { BrowserTab, TestColor }
import ./engine
import ./rules/screen { Point }
import ./shop/spray { pane_of }
import ./shop/television { Television }
import ./world { World }
import ./test_helpers/tabs { color, is_dark, look, open_shop }
import ./test_helpers/ticking { run }

// The set whose screen shows a point of the texture, and where in that screen the point is.
fn shown_at(x: Int, y: Int) -> (Int, Point) {
  uv = vec2(F32(x) / cells_across, F32(y) / cells_down) / screen.cell
  for set in 0..sets.count {
    (low, high) = (texture_uv(tile_of(set), vec2(0, 0)), texture_uv(tile_of(set), vec2(1, 1)))
    if low.x < uv.x < high.x and low.y < uv.y < high.y {
      return (set, Point { x: x % screen.width, y: screen.height - y % screen.height })
    }
  }

  panic("no screen shows ({x}, {y})")
}

test "during a wallop, each grain in a set is sent once, in its color, to its place in that set" {
  var world = World.new()
  world.obey(:strike(100))
  for _ in 0..5 {
    run(edit world, 25)
    (words, _) = engine.pack(world.wall, world.televisions.map(pane_of))
    check_held(words, world.wall.grains)
    check_loose(words, world.wall.grains)
  }
}

fn check_held(words: Words, grains: [Grain]) {
  expect words.cells.count(word => word != 0) == grains.count(grain => grain.is_held())
  for cell, word in words.cells {
    if word == 0 { continue }
    (set, at) = shown_at(cell % cells_across * 256 + 128, cell / cells_across * 256 + 128)
    grain = grains[set * 3072 + at.y / 256 * 64 + at.x / 256]
    expect grain.is_held() and word & 0xffffff == grain.color & 0xffffff
  }
}

fn check_loose(words: Words, grains: [Grain]) {
  loose = grains.filter(grain => grain.state is not :held(_) | :crossing(_, _))
  expect words.loose_colors == loose.map(grain => grain.color)
  expect words.loose_places.size == loose.size
  for k, place in words.loose_places {
    (set, at) = shown_at(place >> 16, place & 0xffff)
    expect set == loose[k].set and at.is_within(screen.cell * 2 / 3, loose[k].at())
  }
}

fn channels(packed: u32) -> [Int; 3] {
  [Int(packed & 0xff), Int((packed >> 8) & 0xff), Int((packed >> 16) & 0xff)]
}

// How far a color is outside the range of some grains' colors, in its worst channel.
fn distance_from(grains: [Grain], seen: TestColor) -> Int {
  var worst = 0
  for k, level in [seen.r, seen.g, seen.b] {
    levels = grains.map(grain => channels(grain.color)[k]).sorted()
    worst = max(worst, max(levels[0] - level, level - levels[levels.size - 1]))
  }

  worst
}

fn color_in(tab: BrowserTab, television: Television, at: Point) -> TestColor {
  place = television.place_of(at) + 0.5
  color(tab, place.x.to_int_clamped(0, 2000), place.y.to_int_clamped(0, 2000))
}

// The places of ten of some grains, away from the dim edge of the glass.
fn sample(grains: [Grain]) -> List<Point> {
  places =
    grains.map(grain => grain.at()).filter(at => 5 <= at.x / 256 < 59 and 5 <= at.y / 256 < 43)
  List.filled_by(10, k => places[(2 * k + 1) * places.size / 20])
}

test "all twelve screens show their own tatters and heaps, with dark between" with test_tabs {
  set_time_limit(120s)
  (tab, world) = (open_shop(), World.new())
  look(tab)
  for set, television in world.televisions {
    grains = world.wall.grains.filter(grain => grain.set == set)

    // The tatters get more slack, since they have dark edges and hang behind the lamps' reflection.
    for (is_held, slack) in [(false, 10), (true, 50)] {
      for at in sample(grains.filter(grain => grain.is_held() == is_held)) {
        near = grains.filter(grain => grain.at().is_within(screen.cell, at))
        expect distance_from(near, color_in(tab, television, at)) <= slack
      }
    }

    gaps = List
      .filled_by(7, k => screen.middle_of(8 + k * 8, 26))
      .filter(at => not grains.any(grain => grain.at().is_within(2 * screen.cell, at)))
    expect not gaps.is_empty() and gaps.all(at => is_dark(color_in(tab, television, at)))
  }
}
