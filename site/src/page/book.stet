// The job book, which lies open over the shop.
import fields
import extra/data_table
import ../input/double_clicks { Overlay }
import ../input/order_button { OrderButton }
import ../jobs/job { Job, Stars }
import ./record

data Entry { job: Job, par: Int, best: Int?, stars: Stars? }
Entry is fields.Fields

pub view Book(on.close) {
  live columns = [
    data_table.column("job", "Job", sortable: false),
    data_table.column("par", "Par", sortable: false, numeric: true),
    data_table.column("best", "Fewest blows", sortable: false, numeric: true),
    data_table.column("stars", "Stars", sortable: false),
  ]
  live entries = Job.all.map(job => {
    best = record.best(job)
    Entry { job, par: job.par, best, stars: best.map(blows => job.stars_for(blows)) }
  })

  live table = data_table.table(@entries, entry => entry.job.name, @columns)

  <Overlay class="book light" title="Job book" on.close={on.close()}>
    <data_table.Table table={@table} label="Jobs" cards={false}>
      view cell(entry, field) {
        match field {
          "job" => {
            <OrderButton
              type="button"
              class="row-link link"
              autofocus={entry.job == Job.all[0]}
              order={:open_job(entry.job)}
              on.given={on.close()}
            >
              {entry.job.title}
            </OrderButton>
            <small>"Mend {entry.job.goal}"</small>
          }
          "par" => "{entry.par}"
          "best" => if entry.best is some(best) { "{best}" } else { "–" }
          else => <StarRow earned={entry.stars else 0}/>
        }
      }
    </data_table.Table>
    if not record.are_bests_safe() {
      <small>"This browser can't keep your bests for another visit."</small>
    }
  </Overlay>
}

pub view StarRow(earned: Int) {
  <span class="stars" role="img" aria-label={earned.with_noun("star", "stars")}>
    "{"★".repeat(earned)}{"☆".repeat(3 - earned)}"
  </span>
}
