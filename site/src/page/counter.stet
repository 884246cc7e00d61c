// The counter under the picture, which has the sliders and the count of what's mended.
import browser
import ../input/input
import ../rules/settings { Percent, Settings }
import ../rules/tally { Score }
import ./scoreboard { Scoreboard }
import ./sound
import ./ticket { longest_ticket }

// These are the shop's. A job has its own, which are locked.
pub var sliders = Settings {}

// On a phone, the grains of all twelve sets would be too small to see.
pub var is_close_up = window.inner_width < 700 or window.inner_height < 450

// The children show only in the close-up.
pub view Counter(score: Score, ticket: Str, locked: Settings?, children: view()) {
  var works_alone = true
  var has_sound = false

  <footer class="counter">
    <Scoreboard score={score}/>
    <div class="hint">
      <p>
        "Click to tap. " <b>"Hold and let go"</b> " to thump. Hold longer to wallop."
        <span class="wide-only">
          " Or use the arrows (Shift aims) and 1, 2, 3. Z takes it back."
        </span>
      </p>
      <p class="ticket" data-longest={longest_ticket}>{ticket}</p>
    </div>
    // A slider that has the focus keeps the arrow keys for itself.
    <div
      class="sliders"
      on.keydown={if event.key.starts_with("Arrow") { event.stop_propagation() }}
    >
      <Slider label="Gravity" level={edit @sliders.gravity} locked={locked?.gravity}/>
      <Slider label="Springiness" level={edit @sliders.springiness} locked={locked?.springiness}/>
      <Slider label="Cling" level={edit @sliders.cling} locked={locked?.cling}/>
    </div>
    <div class="switches">
      <Switch
        label="Works alone"
        is_on={edit @works_alone}
        on.change={input.give(:work_alone(checked))}
      />
      <Switch label="Close-up" is_on={edit @is_close_up}/>
      <Switch label="Sound" is_on={edit @has_sound} on.change={sound.switch(checked)}/>
    </div>
    if @is_close_up { children() }
  </footer>
}

view Slider(label: Str, edit level: Percent, locked: Percent?) {
  <label>
    {label}
    if locked is some(fixed) {
      <input type="range" min="0" max="100" value={fixed} disabled/>
    } else {
      <input type="range" min="0" max="100" value={edit @level}/>
    }
  </label>
}

view Switch(label: Str, edit is_on: Bool, ...input) {
  <label><input type="checkbox" role="switch" checked={edit @is_on} .../> {label}</label>
}
