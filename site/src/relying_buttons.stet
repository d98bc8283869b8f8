// What the lead who relies on a promise can do about it.
//
// A change stops the next press once for each `deciding_on`, so buttons that share one share a
// stop. An acceptance is of just the words and the month. The other answers depend on the stage
// too.
import calls { Seen }
import widgets/dialog
import widgets/toasts
import ../../src/cards { Card }
import ../../src/dependencies { Issue }
import ../../src/disputes
import ../../src/objections
import ../../src/reliances
import ../../src/relied { Relied }
import ./remark_dialog { RemarkDialog }

pub view RelianceButtons(own: Card, relied: Relied, issue: Issue?) {
  live title = relied.card.promise.title
  live acceptance = calls.deciding_on(relied.card.promise)
  live decision = calls.deciding_on(relied.revision)
  var is_objecting = false

  <DropButton
    class="ghost"
    own={own}
    label="Stop relying"
    full_label="Stop relying on {@title}"
    on.confirm={await Server.reliances.end(own.id, relied.card.id, @decision.seen)}
  />
  <ReceiptButtons own={own} relied={relied} issue={issue}/>
  if issue is some(:unsettled(trouble, objection)) {
    if objection is none or objection?.reply is not none {
      <button aria-label="Object to {@title}" on.click={@is_objecting = true}>"Object"</button>
    }
    if trouble is :too_late {
      <a class="button primary" href="/milestones/{own.id}?revising=true">"Move ours"</a>
    }
    if trouble is :changed | :new_lead {
      <AcceptButton
        title={@title}
        label="Accept"
        full_label="Accept {@title} as it stands"
        on.accept={await Server.reliances.accept(own.id, relied.card.id, @acceptance.seen)}
      />
    }
  }
  if @is_objecting {
    <RemarkDialog
      title="Object to {@title}"
      label="What do you need instead?"
      hint="{own.promise.title} will then be waiting for {relied.card.lead} to answer."
      on.send={
        await Server.objections.raise(own.id, relied.card.id, @decision.seen, value)
        @is_objecting = false
      }
      on.close={@is_objecting = false}
    />
  }
}

// These say whether a delivery has arrived.
view ReceiptButtons(own: Card, relied: Relied, issue: Issue?) {
  live title = relied.card.promise.title
  live is_asked = issue is some(:disputed(:replied | :delivered_again))
  live decision = calls.deciding_on(relied.revision)
  var is_disputing = false

  if relied.card.standing == :delivered and (issue is none or @is_asked) {
    <button aria-label="We haven't received this: {@title}" on.click={@is_disputing = true}>
      "We haven't received this"
    </button>
  }
  if relied.dispute is not none {
    <ConfirmReceiptButton
      own={own}
      relied={relied.card}
      revision={@decision.seen}
      is_primary={@is_asked}
    />
  }
  if @is_disputing {
    <RemarkDialog
      title="We haven't received {@title}"
      label="What's missing?"
      hint="{own.promise.title} will then be shaky, and waiting for {relied.card.lead} to answer."
      on.send={
        await Server.disputes.raise(own.id, relied.card.id, @decision.seen, value)
        @is_disputing = false
      }
      on.close={@is_disputing = false}
    />
  }
}

// Someone else dropped the reliance while this lead was away.
pub view DroppedRelianceButtons(own: Card, relied: Relied) {
  live title = relied.card.promise.title
  live acceptance = calls.deciding_on(relied.card.promise)
  live decision = calls.deciding_on(relied.revision)

  if relied.dispute is not none {
    <ConfirmReceiptButton own={own} relied={relied.card} revision={@decision.seen}/>
  }
  <DropButton
    own={own}
    label="Agree to drop"
    full_label="Agree to drop {@title}"
    on.confirm={await Server.reliances.agree_to_drop(own.id, relied.card.id, @decision.seen)}
  />
  if relied.card.standing != :withdrawn {
    <AcceptButton
      title={@title}
      label="Rely again"
      full_label="Rely again on {@title}"
      on.accept={await Server.reliances.add(own.id, relied.card.id, @acceptance.seen)}
    />
  }
}

// ## Buttons that several of those share

view AcceptButton(title: Str, label: Str, full_label: Str, on.accept) {
  <button
    class="primary"
    aria-label={full_label}
    on.click={
      message = "You've accepted {title}."
      await on.accept()
      toasts.show(message, kind: :success)
    }
  >
    {label}
  </button>
}

view DropButton(own: Card, label: Str, full_label: Str, on.confirm, ...button) {
  <button
    aria-label={full_label}
    on.click={
      detail = "This tells everyone that {own.promise.title} no longer needs it."
      if await dialog.confirm("{full_label}?", detail, accept: "We don't need it") {
        await on.confirm()
      }
    }
    ...
  >
    {label}
  </button>
}

pub view ConfirmReceiptButton(
  own: Card,
  relied: Card,
  revision: Seen<Text>,
  is_primary: Bool = false,
) {
  <button
    class.primary={is_primary}
    aria-label="Confirm receipt of {relied.promise.title}"
    on.click={
      message = "You've confirmed receipt of {relied.promise.title}."
      await Server.disputes.confirm_receipt(own.id, relied.id, revision)
      toasts.show(message, kind: :success)
    }
  >
    "Confirm receipt"
  </button>
}
