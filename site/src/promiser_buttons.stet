// What the lead who made a promise can do when another lead objects to it, or disputes its
// delivery.
import calls
import ../../share/promise { Sentence }
import ../../src/cards { Card }
import ../../src/disputes
import ../../src/milestones
import ../../src/objections
import ../../src/relied { Relied, Remark }
import ./remark_dialog { RemarkDialog }

pub view ObjectionButtons(theirs: Card, own: Relied, raised: Remark) {
  live hearing = calls.deciding_on(raised.text)

  <ReplyButton
    theirs={theirs}
    raised={raised}
    label="Why can't it change?"
    on.send={await Server.objections.reply(theirs.id, own.card.id, @hearing.seen, value)}
  />
  if own.card.standing is :firm | :shaky {
    <a class="button primary" href="/milestones/{own.card.id}?revising=true">
      "Change our promise"
    </a>
  }
}

pub view DisputeButtons(theirs: Card, own: Relied, raised: Remark) {
  live decision = calls.deciding_on(own.revision)
  live hearing = calls.deciding_on(raised.text)

  <ReplyButton
    theirs={theirs}
    raised={raised}
    label="Why is it delivered?"
    on.send={
      await Server.disputes.reply(theirs.id, own.card.id, @decision.seen, @hearing.seen, value)
    }
  />
  <button
    aria-label="Reopen {own.card.promise.title}"
    on.click={await Server.milestones.set_stage(own.card.id, @decision.seen, :planned)}
  >
    "Reopen"
  </button>
}

// A reply that's saved takes this button away, and its dialog with it.
view ReplyButton(theirs: Card, raised: Remark, label: Str, on.send: Sentence) {
  var is_replying = false

  <button aria-label="Reply about {theirs.promise.title}" on.click={@is_replying = true}>
    "Reply"
  </button>
  if @is_replying {
    <RemarkDialog
      title="Reply to {raised.lead}"
      label={label}
      hint="The question then goes back to {theirs.lead}."
      on.send={await on.send(value)}
      on.close={@is_replying = false}
    />
  }
}
