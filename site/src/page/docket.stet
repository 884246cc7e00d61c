// The docket above the picture, which has the job in hand. In the shop it has just two buttons.
import icons { Icon }
import ../input/order_button { OrderButton }
import ../jobs/attempt { Standing }
import ./book { Book, StarRow }
import ./record

pub view Docket(standing: Standing?, can_take_back: Bool) {
  var is_book_open = false

  <header class="docket" class.in-job={standing is not none}>
    if standing is some(now) {
      <h2>{now.job.title}</h2>
      <p class="goal">"To be whole: {now.job.goal}"</p>
      <p class="blows"><b>{now.blows.with_noun("blow", "blows")}</b> " · par {now.job.par}"</p>
    }
    <div class="buttons">
      if standing is some(now) {
        <OrderButton class="small" order={:open_job(now.job)}>"Start again"</OrderButton>
        <OrderButton class="small" order={:back_to_shop}>"Back to the shop"</OrderButton>
      }
      <button class="small" aria-haspopup="dialog" on.click={@is_book_open = true}>
        <Icon name={icons.book_open}/>"Job book"
      </button>
      <OrderButton class="small" disabled={not can_take_back} order={:take_back}>
        <Icon name={icons.undo_2}/>"Take it back"
      </OrderButton>
    </div>
  </header>
  if @is_book_open { <Book on.close={@is_book_open = false}/> }
}

// It lies on the shop's floor, and leaves the sets free to be struck.
pub view Verdict(standing: Standing?) {
  <div class="verdict" role="status">
    if standing is some(now) and now.is_done {
      <p>
        <StarRow earned={now.job.stars_for(now.blows)}/>
        " Done in {now.blows}."
        if record.is_new_best { <b>" A new best!"</b> }
      </p>
      if now.job.next() is some(next) {
        <OrderButton class="small primary" order={:open_job(next)}>"Next job"</OrderButton>
      }
    }
  </div>
}
