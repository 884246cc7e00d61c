// The page: it passes input to the world, ticks it 60 times a second, and draws it on each frame.
import browser
import gpu
import graphics
import site
import ./camera { Camera }
import ./input/input
import ./input/picture { Picture }
import ./jobs/attempt { Standing }
import ./pacer { Pacer }
import ./page/counter { Counter }
import ./page/docket { Docket, Verdict }
import ./page/record
import ./page/sound
import ./page/ticket { ticket_in }
import ./page/wall_map { WallMap }
import ./rules/sets { SetId, news }
import ./rules/tally { Score, score_of }
import ./scene
import ./visit { Visit }

const config = site.Config { wasm: ["site/src/engine"] }

var screen: HTMLCanvasElement? = none
var has_gpu: Bool? = none
var score = Score {}
var ticket_text = ""
var standing: Standing? = none
var can_take_back = false
var aimed_at: SetId = news
var marked: List<SetId> = []

// A browser may take its GPU away, as after a long sleep, and then have none for a while.
task find_gpu {
  loop {
    @has_gpu = await gpu.start()
    if @has_gpu == true {
      await gpu.lost()
      @has_gpu = none
    }

    await sleep(2s)
  }
}

task play {
  run while @screen is some(canvas)

  var visit = Visit.new(), lens = Camera.new()
  var pace = Pacer.new(await Window.next_frame())
  loop {
    now = await Window.next_frame()
    pace.note_frame(now)
    if not pace.is_tick_due() { continue }
    if @has_gpu != true {
      stand_by(edit visit)
      continue
    }

    input.deliver(orders => {
      for order in orders { visit.obey(order) }
      for _ in 0..pace.take_ticks() { tick(edit visit, edit lens) }
      report(visit)
      draw(visit, lens, canvas)
    })
  }
}

// The world keeps nothing on the GPU, so it just waits while there's none, and no grain is lost.
fn stand_by(edit visit: Visit) {
  orders = input.take_while_paused()
  for order in orders { visit.obey(order) }
  if orders.any(order => order.is_leaving()) { report(visit) }
}

fn tick(edit visit: Visit, edit lens: Camera) {
  if visit.tick(counter.sliders) is some(finish) { record.enter(finish) }
  sound.play(visit.world())
  lens.tick(visit.world().focus(), counter.is_close_up)
}

fn draw(visit: Visit, lens: Camera, canvas: HTMLCanvasElement) {
  graphics.resize_to_display(canvas)
  shown = lens.view(F32(canvas.width) / F32(max(canvas.height, 1)))
  picture.note_shown(shown)
  scene.draw(visit.world(), @marked, canvas, shown)
}

// Brings the page's words and buttons up to date.
fn report(visit: Visit) {
  @score = score_of(visit.world().tallies)
  @ticket_text = ticket_in(visit.world())
  @standing = visit.attempt?.standing
  @can_take_back = visit.world().can_take_back()
  @aimed_at = visit.world().repairman.target.set

  // Writing an equal list would still have the counter drawn again.
  wanted = visit.marked()
  if wanted != @marked { @marked = wanted }
}

view Page() {
  <input.Main class="dark">
    <h1 class="sr-only">"One Good Thump"</h1>
    <Docket standing={@standing} can_take_back={@can_take_back}/>
    <Verdict standing={@standing}/>
    <Picture
      role="img"
      aria-label="Twelve televisions, whose pictures are made of loose grains"
      on.mount={@screen = element}
    />
    <Counter score={@score} ticket={@ticket_text} locked={@standing?.job.settings()}>
      <WallMap at={@aimed_at} marked={@marked}/>
    </Counter>
    if @has_gpu == false { <p class="no-gpu">"This page needs WebGPU."</p> }
  </input.Main>
}
