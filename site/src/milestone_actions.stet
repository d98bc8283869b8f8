// The buttons that a lead has on their own milestone.
import calls
import widgets/dialog
import ../../src/cards { Card }
import ../../src/details { Details }
import ../../src/milestones
import ./promise_forms { ReviseDialog }

pub view MilestoneActions(milestone: Details, edit is_revising: Bool) {
  live card = milestone.card
  live decision = calls.deciding_on(milestone.revision)

  <div class="row">
    if @card.standing is :delivered | :withdrawn {
      <button on.click={await Server.milestones.set_stage(@card.id, @decision.seen, :planned)}>
        "Reopen"
      </button>
    } else {
      <FinishingButtons
        card={@card}
        revision={milestone.revision}
        warning={withdrawal_warning(milestone.further_along.size)}
      />
      <button on.click={@is_revising = true}>"Change the promise"</button>
    }
  </div>
  if @is_revising {
    <ReviseDialog
      card={@card}
      further_along={milestone.further_along}
      on.close={@is_revising = false}
    />
  }
}

// `warning` says what withdrawing it would do.
pub view FinishingButtons(card: Card, revision: Text, warning: Str) {
  live decision = calls.deciding_on(revision)

  <button
    class="ghost"
    on.click={
      question = "Withdraw {card.promise.title}?"
      if await dialog.confirm(question, warning, accept: "Withdraw it", is_destructive: true) {
        await Server.milestones.set_stage(card.id, @decision.seen, :withdrawn)
      }
    }
  >
    "Withdraw"
  </button>
  <button
    class="ghost"
    on.click={await Server.milestones.set_stage(card.id, @decision.seen, :delivered)}
  >
    "Mark delivered"
  </button>
}

fn withdrawal_warning(further_along: Int) -> Text {
  if further_along == 0 { return "Nothing relies on it, and you can reopen it later." }
  "{further_along.with_noun("milestone", "milestones")} further along will be shaky."
}
