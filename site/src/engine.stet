// All the work on the grains, which the page runs as Wasm. In JavaScript each grain would be
// several objects, and a moving one would need new ones at every tick. The Wall stays in the Wasm's
// memory, so the rest of the page can only reach it through these functions.
import shading { noise, vec2 }
import ./jobs/job { Start }
import ./pictures { Words }
import ./rules/away { Away, away_from }
import ./rules/home { Home }
import ./rules/sets { SetId, football, test_card }
import ./rules/settings { Percent, Settings }
import ./rules/shock { Blow, Shock, most_force }
import ./rules/tally { Tally, tally_sets }
import ./rules/wall { Wall }
import ./shop/spray { Pane, Specks }

export fn new_wall(colors: [u32], start: Start) -> Wall {
  claim every id, grain in result.grains { grain.color == colors[id] }

  var wall = Wall.new(colors, home => match start {
    :opening => starts_held(home)
    :one_broken => home.set != test_card or starts_held(home)
    :walloped => true
  })

  if start == :walloped {
    middling = Settings {}
    wall.strike(Blow { set: football, force: most_force }, middling.springiness)
    while not wall.is_at_rest() { wall.tick(middling) }
  }

  wall
}

// When the shop opens, a few tatters of each picture still hang above its heap.
fn starts_held(home: Home) -> Bool {
  at = vec2(F32(home.column + home.set * 70), F32(home.row))
  noise(at * 0.07) + noise(at * 0.9) * 0.2 > 0.66 + F32(max(30 - home.row, 0)) * 0.05
}

export fn duplicate(wall: Wall) -> Wall { wall.duplicate() }

// This frees a wall at once. One that the page just drops has to wait for the garbage collector.
export fn discard(take _wall: Wall) {}

export fn strike(edit wall: Wall, blow: Blow, springiness: Percent) {
  wall.strike(blow, springiness)
}

export fn tick(edit wall: Wall, settings: Settings) { wall.tick(settings) }

export fn shocks(wall: Wall) -> List<Shock> { wall.shocks }

export fn tallies(wall: Wall) -> List<Tally> { tally_sets(wall) }

export fn away(wall: Wall, home: SetId) -> Away? { away_from(wall, home) }

// What the GPU needs to draw the grains: those inside the sets, and those between them.
export fn pack(wall: Wall, panes: [Pane]) -> (Words, Specks) {
  var words = Words.new(), specks = Specks {}
  for grain in wall.grains {
    words.add(grain)
    specks.add(grain, panes)
  }

  (words, specks)
}
