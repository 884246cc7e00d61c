// The page: it passes input to the world, ticks it 60 times a second, and draws it on each frame.
import browser
import gpu
import graphics
import shading { Camera2d, Vec2, vec2 }
import site
import widgets/shortcuts
import ./camera { Camera }
import ./controls { Order, while_paused }
import ./jobs/attempt { Standing }
import ./page/counter { Counter }
import ./page/docket { Docket, Verdict }
import ./page/keys
import ./page/presses
import ./page/record
import ./page/sound
import ./page/ticket { ticket_in }
import ./page/wall_map { WallMap }
import ./pointers { Gesture }
import ./rules/sets { SetId, news }
import ./rules/tally { Score, score_of }
import ./scene
import ./visit { Visit }

const config = site.Config { wasm: ["site/src/engine"] }
const tick_seconds = 1.0 / 60.0

var screen: HTMLCanvasElement? = none
var has_gpu: Bool? = none
var shown: Camera2d = Camera.new().view(1)
var score = Score {}
var ticket_text = ""
var standing: Standing? = none
var can_take_back = false
var aimed_at: SetId = news
var marked: List<SetId> = []
var orders: List<Order> = []
var listener = shortcuts.Listener()
var is_key_dropped = false

fn place_of(event: PointerEvent) -> Vec2 {
  uv = vec2(F32(event.x / max(event.width, 1.0)), F32(event.y / max(event.height, 1.0)))
  @shown.top_left + uv * @shown.size
}

fn hear(event: PointerEvent, gesture: Gesture) { @orders += presses.hear(event, gesture) }

fn give(order: Order) {
  @orders.push(order)
  if order.is_leaving() or order is :take_back { @is_key_dropped = true }
}

// A key that's held repeats, but not on a wall other than the one where it went down, or once a
// blow has been taken back. So a Z that calls off some blows can't go on to undo another.
fn hear_key(event: KeyEvent) {
  if not event.repeat { @is_key_dropped = false }
  if @listener.press(event, keys.commands) is some(order) and not @is_key_dropped { give(order) }
}

// A browser may take its GPU away, as after a long sleep, and then have none for a while.
task find_gpu {
  loop {
    @has_gpu = await gpu.start()
    if @has_gpu == true {
      await gpu.lost()
      @has_gpu = none
    }

    await sleep(2s)
  }
}

// The world keeps nothing on the GPU, so it just waits while there's none, and no grain is lost.
task play {
  run while @screen is some(canvas)

  var visit = Visit.new(), lens = Camera.new()
  var last_frame = await Window.next_frame(), unspent = tick_seconds / 4.0
  loop {
    now = await Window.next_frame()

    // Ticks are all the same length. A hidden tab gets no frames, so the gap is limited.
    unspent = min(unspent + (now - last_frame) / 1000.0, 6.25 * tick_seconds)
    last_frame = now
    if unspent < tick_seconds { continue }

    given = replace(edit @orders, [])
    if @has_gpu != true {
      for order in given.filter_map(while_paused) { visit.obey(order) }
      if given.any(order => order.is_leaving()) { report(visit) }
      continue
    }

    for order in given { visit.obey(order) }
    while unspent >= tick_seconds {
      if visit.tick(counter.sliders) is some(finish) { record.enter(finish) }
      sound.play(visit.world())
      lens.tick(visit.world().focus(), counter.is_close_up)
      unspent -= tick_seconds
    }

    report(visit)
    graphics.resize_to_display(canvas)
    @shown = lens.view(F32(canvas.width) / F32(max(canvas.height, 1)))
    scene.draw(visit.world(), @marked, canvas, @shown)
    if given.any(order => order.is_leaving()) { presses.ignore_until_now() }
  }
}

fn report(visit: Visit) {
  @score = score_of(visit.world().tallies)
  @ticket_text = ticket_in(visit.world())
  @standing = visit.attempt?.standing
  @can_take_back = visit.world().can_take_back()
  @aimed_at = visit.world().repairman.target.set

  // Writing an equal list would still have the counter drawn again.
  wanted = visit.marked()
  if wanted != @marked { @marked = wanted }
}

view Page() {
  <main class="dark" on.keydown={hear_key(event)} on.pointerdown={presses.note_finger(event)}>
    <h1 class="sr-only">"One Good Thump"</h1>
    <Docket standing={@standing} can_take_back={@can_take_back} on.order={give(value)}/>
    <Verdict standing={@standing} on.order={give(value)}/>
    <canvas
      role="img"
      aria-label="Twelve televisions, whose pictures are made of loose grains"
      on.mount={@screen = element}
      on.pointerdown={hear(event, if event.button == 0 { :down(place_of(event)) } else { :cancel })}
      on.pointermove={hear(event, :move(place_of(event)))}
      on.pointerup={hear(event, :up)}
      on.contextmenu={event.prevent_default()}
      on.pointercancel={hear(event, :cancel)}
    ></canvas>
    <Counter
      score={@score}
      ticket={@ticket_text}
      locked={@standing?.job.settings()}
      on.order={give(value)}
    >
      <WallMap at={@aimed_at} marked={@marked} on.order={give(value)}/>
    </Counter>
    if @has_gpu == false { <p class="no-gpu">"This page needs WebGPU."</p> }
  </main>
}
