// A small map of the wall, for moving the close-up by touch.
import ../input/input
import ../programs/listings
import ../rules/sets { SetId }

const titles: List<Text> = listings.programs().map(program => program.title)

// The arrow keys do the same, so Tab skips these buttons.
pub view WallMap(at: SetId, marked: [SetId]) {
  <div class="map" role="group" aria-label="Map of the wall">
    for set in 0..sets.count {
      <button
        class="plain"
        class.marked={marked.has(SetId(set))}
        tabindex="-1"
        aria-label="Go to {titles[set]}"
        aria-current={if set == at { "true" } else { "false" }}
        on.click={input.give(:go_to(set))}
      ></button>
    }
  </div>
}
