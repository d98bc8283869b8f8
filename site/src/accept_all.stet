// The inbox's Accept all, and what stops it.
//
// Its button decides on the whole list. Unlike a single Accept, that misses a change from before
// the button appeared, and takes one that comes during another answer for the lead's own. So this
// also watches each question's promise. No answer in the inbox changes one of those.
import calls { Seen }
import widgets/toasts
import ../../share/promise { Promise }
import ../../src/disputes
import ../../src/inbox { Inbox }
import ../../src/milestones
import ../../src/objections
import ../../src/offers { Offer }
import ../../src/reliances

// Draw this for as long as the questions are, even if there are too few for the button.
pub view AcceptAll(inbox: Inbox) {
  var stops = 0
  live watch = watching_promises(inbox, @stops)

  fn accept(seen: Seen<List<Offer>>) {
    count = {
      if @watch.has_unread(seen.value) { fail calls.invalid(has_changed).with_code(stop_code) }
      await Server.offers.accept_all(seen)
    } catch refusal {
      // The watch and the button both start over, so that one stop does for every change so far.
      if refusal.code == stop_code { @stops += 1 }
      fail refusal
    }

    toasts.show("{count} accepted.", kind: :success)
  }

  // The new button waits for the focus, or it would take the second half of a double Enter.
  task refocus {
    run while @stops > 0
    restart on @stops

    await sleep(500ms)
    if inbox.to_accept.size >= 2 { Window.focus("accept-all") }
  }

  if inbox.to_accept.size >= 2 {
    <AcceptAllButton key={@stops} shown={inbox.to_accept} on.press={await accept(value)}/>
  }
}

// These are the code and the words that a single Accept is stopped with.
const stop_code = "changed_elsewhere"

const has_changed =
  "That wasn't saved, because this has changed since you opened it. Please check it and try again."

view AcceptAllButton(shown: List<Offer>, on.press: Seen<List<Offer>>) {
  live decision = calls.deciding_on(shown)

  <button id="accept-all" class="primary" on.click={await on.press(@decision.seen)}>
    "Accept all {shown.size}"
  </button>
}

// Follows the promise on each card, from when that first has an Accept until it goes. The keys are
// the ids of the milestone that relies, and of the one that it relies on.
helper watching_promises(inbox: Inbox, stops: Int) {
  var shown = Map<(Text, Text), Promise>()
  var unread_since = Map<(Text, Text), MonotonicTime>()

  task follow {
    restart on inbox

    look()
  }

  task start_over {
    restart on stops

    look()  // A refusal may have brought a change with it.
    @unread_since.clear()
  }

  // As with a single Accept, an old change stops counting once the lead answers something else.
  task forget_old_changes {
    run while @is_answering

    now = Clock.monotonic()
    @unread_since.retain((_, since) => now - since < 10m)
  }

  live is_answering = [
    Server.reliances.accept.pending.size,
    Server.reliances.add.pending.size,
    Server.reliances.end.pending.size,
    Server.reliances.agree_to_drop.pending.size,
    Server.objections.raise.pending.size,
    Server.objections.reply.pending.size,
    Server.disputes.raise.pending.size,
    Server.disputes.reply.pending.size,
    Server.disputes.confirm_receipt.pending.size,
    Server.milestones.set_stage.pending.size,
  ].any(count => count > 0)

  fn look() {
    var latest = Map<(Text, Text), Promise>()
    for matter in inbox.to_answer {
      :reliance(it) = matter else continue
      key = (copy it.relying.id, copy it.relied.card.id)
      if @shown.get(key) is some(earlier) {
        if earlier != it.relied.card.promise { @unread_since[key] = Clock.monotonic() }
      } else if it.question?.issue is not some(:unsettled(:changed | :new_lead, _)) {
        continue
      }

      latest[key] = it.relied.card.promise
    }

    @unread_since.retain((key, _) => latest.has(key))
    @shown = latest
  }

  pub fn has_unread(offers: [Offer]) -> Bool {
    offers.any(it => @unread_since.has((it.id, it.relied_id)))
  }
}
