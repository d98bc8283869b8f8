// What each of the two leads can do about whether a delivery has arrived.
import calls { Seen }
import widgets/toasts
import ../../src/cards { Card }
import ../../src/dependencies { Dependency, Remark }
import ../../src/disputes
import ../../src/milestones
import ./answer_buttons { RemarkDialog }

pub view ReceivingLeadButtons(dependency: Dependency) {
  live own = dependency.relying
  live relied = dependency.relied
  live title = @relied.promise.title
  live is_asked = dependency.question?.issue is some(:disputed(:replied | :delivered_again))
  live decision = calls.deciding_on(dependency.relied_revision)
  var is_disputing = false

  if @relied.standing == :delivered and (dependency.question is none or @is_asked) {
    <button aria-label="We haven't received this: {@title}" on.click={@is_disputing = true}>
      "We haven't received this"
    </button>
  }
  if dependency.dispute is not none {
    <ConfirmReceiptButton
      own={@own}
      relied={@relied}
      revision={@decision.seen}
      is_primary={@is_asked}
    />
  }
  if @is_disputing {
    <RemarkDialog
      title="We haven't received {@title}"
      label="What's missing?"
      hint="{@own.promise.title} will then be shaky, and waiting for {@relied.lead} to answer."
      on.send={
        await Server.disputes.raise(@own.id, @relied.id, @decision.seen, value)
        @is_disputing = false
      }
      on.close={@is_disputing = false}
    />
  }
}

pub view ConfirmReceiptButton(
  own: Card,
  relied: Card,
  revision: Seen<Text>,
  is_primary: Bool = false,
) {
  <button
    class.primary={is_primary}
    aria-label="Confirm receipt of {relied.promise.title}"
    on.click={
      message = "You've confirmed receipt of {relied.promise.title}."
      await Server.disputes.confirm_receipt(own.id, relied.id, revision)
      toasts.show(message, kind: :success)
    }
  >
    "Confirm receipt"
  </button>
}

pub view DeliveringLeadButtons(dependency: Dependency, raised: Remark) {
  live theirs = dependency.relying
  live own = dependency.relied
  live decision = calls.deciding_on(dependency.relied_revision)
  live hearing = calls.deciding_on(raised.text)
  var is_replying = false

  <button aria-label="Reply about {@theirs.promise.title}" on.click={@is_replying = true}>
    "Reply"
  </button>
  <button
    aria-label="Reopen {@own.promise.title}"
    on.click={await Server.milestones.set_stage(@own.id, @decision.seen, :planned)}
  >
    "Reopen"
  </button>
  if @is_replying {
    <RemarkDialog
      title="Reply to {raised.lead}"
      label="Why is it delivered?"
      hint="The question then goes back to {@theirs.lead}."
      on.send={
        await Server.disputes.reply(@theirs.id, @own.id, @decision.seen, @hearing.seen, value)
      }
      on.close={@is_replying = false}
    />
  }
}
