// The job book, which lies open over the shop.
import fields
import extra/data_table
import widgets/dialog
import ../jobs/job { Job }

data Entry { job: Job, par: Int }
Entry is fields.Fields

pub view Book(on.choose: Job, on.close) {
  live columns = [
    data_table.column("job", "Job", sortable: false),
    data_table.column("par", "Par", sortable: false, numeric: true),
  ]
  live entries = Job.all.map(job => Entry { job, par: job.par })
  live table = data_table.table(@entries, entry => entry.job.name, @columns)

  <dialog.Dialog class="book light" aria-label="Job book" on.close={on.close()}>
    <header>
      <h2>"Job book"</h2>
      <button type="button" class="small" on.click={on.close()}>"Close"</button>
    </header>
    <data_table.Table table={@table} label="Jobs" cards={false}>
      view cell(entry, field) {
        match field {
          "job" => {
            <button
              type="button"
              class="row-link link"
              autofocus={entry.job == Job.all[0]}
              on.click={on.choose(entry.job)}
            >
              {entry.job.title}
            </button>
            <small>"Mend {entry.job.goal}"</small>
          }
          else => "{entry.par}"
        }
      }
    </data_table.Table>
  </dialog.Dialog>
}
