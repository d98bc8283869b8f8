// Where a lead finds a promise to rely on, reads it and accepts it.
import calls
import text_search
import widgets/combobox { Combobox }
import widgets/dialog
import ../../share/promise { month_text }
import ../../src/cards { Card }
import ../../src/details
import ../../src/reliances
import ./comparison { Quote }
import ./standing { is_too_late }

const max_options = 50

pub view RelyDialog(own: Card, on.close) {
  var search = ""
  var chosen_id: Text? = none
  live candidates = Server.details.could_rely_on(own.id)
  live matching = (@candidates else []).filter(card => is_match(card, @search))
  live chosen = (@candidates else []).filter(card => card.id == @chosen_id)

  <dialog.Dialog class="roomy" aria-label="Rely on a promise" on.close={on.close()}>
    <h2>"What does {own.promise.title} rely on?"</h2>
    if @chosen is [offered] {
      <Offer own={own} offered={offered} on.back={@chosen_id = none} on.accept={on.close()}/>
    } else {
      // A form that saves nothing is known for a search, so its text isn't taken for unsaved work.
      <form class="stack" role="search" data-never-store="" on.submit={}>
        <Combobox
          aria-label="Search the milestones"
          placeholder="Search by title, team or wording"
          autofocus
          mode={:always_open}
          text={@search}
          options={@matching[..min(@matching.size, max_options)]}
          on.input={@search = value}
          on.pick={@chosen_id = value.id}
        >
          view row(card) {
            <span>{card.promise.title}</span>
            <small class="muted end">"{card.team} · {month_text(card.promise.month)}"</small>
          }
        </Combobox>
        if @candidates is some([]) {
          <p class="muted">"There's no other milestone that it could rely on."</p>
        }
        <div class="row">
          <button type="button" class="end" on.click={on.close()}>"Cancel"</button>
        </div>
      </form>
    }
  </dialog.Dialog>
}

fn is_match(card: Card, search: Str) -> Bool {
  text = "{card.team} {card.promise.title} {card.promise.wording}"
  search.words().all(word => text_search.contains(text, word))
}

view Offer(own: Card, offered: Card, on.back, on.accept) {
  live decision = calls.deciding_on(offered.promise)

  <form
    on.submit={
      await Server.reliances.add(own.id, offered.id, @decision.seen)
      await on.accept()
    }
  >
    <Quote promise={offered.promise} label="{offered.team} promises"/>
    if is_too_late(offered, own) {
      <p class="alert warning">
        "That's after your own {month_text(own.promise.month)}, so yours will be shaky until one of them moves."
      </p>
    } else if offered.standing == :shaky {
      <p class="alert warning">"It's shaky, so yours will be too."</p>
    }
    <p class="muted">
      "You accept just this wording and month. If either changes, you'll be asked again."
    </p>
    <footer>
      <button type="button" on.click={on.back()}>"Back"</button>
      <button class="primary">"Accept and rely on it"</button>
    </footer>
  </form>
}
