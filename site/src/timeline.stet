// A milestone's history.
import widgets/relative_time { RelativeTime }
import ../../share/promise { Promise, month_text }
import ../../src/history { Deed, Event }
import ./comparison { Comparison }

pub view Timeline(events: List<Event>) {
  <ol class="timeline">
    for event in events {
      <li>
        <p class="headline"><b>{event.person}</b>" {headline(event.deed)}"</p>
        match event.deed {
          :promised(promise) | :accepted(_, promise) => <q>{promise.wording}</q>
          :objected(_, _, text) | :disputed(_, _, text) | :replied(_, _, text) => <q>{text}</q>
          :revised(was, now, note) => {
            <Comparison was={was} now={now} was_label="Before" now_label="After"/>
            if not note.is_blank() { <q>{note}</q> }
          }
          :staged(_)
            | :stopped_relying(_, _)
            | :agreed_to_drop(_, _)
            | :confirmed_receipt(_, _) => {}
        }
        <small class="muted"><RelativeTime at={event.at} is_past={true}/></small>
      </li>
    }
  </ol>
}

fn headline(deed: Deed) -> Text {
  match deed {
    :promised(promise) => "promised {title_and_month(promise)}"
    :revised(_, _, _) => "changed the promise"
    :staged(:planned) => "reopened it"
    :staged(:delivered) => "marked it delivered"
    :staged(:withdrawn) => "withdrew it"
    :accepted(_, promise) => "accepted {title_and_month(promise)}"
    :stopped_relying(_, promise) => "stopped relying on {promise.title}"
    :agreed_to_drop(_, promise) => "agreed to drop {promise.title}"
    :objected(_, promise, _) => "objected to {title_and_month(promise)}"
    :disputed(_, promise, _) => "disputed the delivery of {promise.title}"
    :confirmed_receipt(_, promise) => "confirmed receipt of {promise.title}"
    :replied(_, promise, _) => "replied about {promise.title}"
  }
}

fn title_and_month(promise: Promise) -> Text { "{promise.title} for {month_text(promise.month)}" }
