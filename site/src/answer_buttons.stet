// What each of the two leads can do about one reliance.
import calls
import widgets/dialog
import widgets/toasts
import ../../share/promise { Sentence }
import ../../src/dependencies { Dependency, Remark }
import ../../src/objections
import ../../src/reliances
import ./dispute_buttons { ConfirmReceiptButton, DeliveringLeadButtons, ReceivingLeadButtons }

pub view AnswerButtons(dependency: Dependency) {
  if dependency.relying.is_mine {
    if dependency.question?.issue is some(:dropped(_)) {
      <ReturningLeadButtons dependency={dependency}/>
    } else {
      <RelyingLeadButtons dependency={dependency}/>
    }
  }
  if dependency.relied.is_mine and unanswered(dependency) is some(objection) {
    <PromisingLeadButtons dependency={dependency} objection={objection}/>
  }
  if dependency.relied.is_mine
      and dependency.question?.issue is some(:disputed(:raised))
      and dependency.dispute is some(dispute) {
    <DeliveringLeadButtons dependency={dependency} raised={dispute.raised}/>
  }
}

fn unanswered(dependency: Dependency) -> Remark? {
  some(:unsettled(_, some(objection))) = dependency.question?.issue else return none
  if objection.reply is none { objection.raised } else { none }
}

view RelyingLeadButtons(dependency: Dependency) {
  live own = dependency.relying
  live relied = dependency.relied
  live title = @relied.promise.title
  live issue = dependency.question?.issue
  var is_objecting = false

  // An acceptance is of just the words and the month. The other answers depend on the stage too.
  live acceptance = calls.deciding_on(@relied.promise)
  live decision = calls.deciding_on(dependency.relied_revision)

  <button
    class="ghost"
    aria-label="Stop relying on {@title}"
    on.click={
      detail = "This tells everyone that {@own.promise.title} no longer needs it."
      if await dialog.confirm("Stop relying on {@title}?", detail, accept: "We don't need it") {
        await Server.reliances.end(@own.id, @relied.id, @decision.seen)
      }
    }
  >
    "Stop relying"
  </button>
  <ReceivingLeadButtons dependency={dependency}/>
  if @issue is some(:unsettled(_, _)) and unanswered(dependency) is none {
    <button aria-label="Object to {@title}" on.click={@is_objecting = true}>"Object"</button>
  }
  if @issue is some(:unsettled(:too_late, _)) {
    <a class="button primary" href="/milestones/{@own.id}?revising=true">"Move ours"</a>
  }
  if @issue is some(:unsettled(:changed | :new_lead, _)) {
    <button
      class="primary"
      aria-label="Accept {@title} as it stands"
      on.click={
        message = "You've accepted {@title}."
        await Server.reliances.accept(@own.id, @relied.id, @acceptance.seen)
        toasts.show(message, kind: :success)
      }
    >
      "Accept"
    </button>
  }
  if @is_objecting {
    <RemarkDialog
      title="Object to {@title}"
      label="What do you need instead?"
      hint="{@own.promise.title} will then be waiting for {@relied.lead} to answer."
      on.send={
        await Server.objections.raise(@own.id, @relied.id, @decision.seen, value)
        @is_objecting = false
      }
      on.close={@is_objecting = false}
    />
  }
}

// Someone else dropped the reliance while this lead was away.
view ReturningLeadButtons(dependency: Dependency) {
  live own = dependency.relying
  live relied = dependency.relied
  live title = @relied.promise.title
  live acceptance = calls.deciding_on(@relied.promise)
  live decision = calls.deciding_on(dependency.relied_revision)

  if dependency.dispute is not none {
    <ConfirmReceiptButton own={@own} relied={@relied} revision={@decision.seen}/>
  }
  <button
    aria-label="Agree to drop {@title}"
    on.click={
      detail = "This tells everyone that {@own.promise.title} no longer needs it."
      if await dialog.confirm("Agree to drop {@title}?", detail, accept: "We don't need it") {
        await Server.reliances.agree_to_drop(@own.id, @relied.id, @decision.seen)
      }
    }
  >
    "Agree to drop"
  </button>
  if @relied.standing != :withdrawn {
    <button
      class="primary"
      aria-label="Rely again on {@title}"
      on.click={
        message = "You've accepted {@title}."
        await Server.reliances.add(@own.id, @relied.id, @acceptance.seen)
        toasts.show(message, kind: :success)
      }
    >
      "Rely again"
    </button>
  }
}

view PromisingLeadButtons(dependency: Dependency, objection: Remark) {
  live theirs = dependency.relying
  live own = dependency.relied
  live decision = calls.deciding_on(objection.text)
  var is_replying = false

  <button aria-label="Reply about {@theirs.promise.title}" on.click={@is_replying = true}>
    "Reply"
  </button>
  if @own.standing is :firm | :shaky {
    <a class="button primary" href="/milestones/{@own.id}?revising=true">"Change our promise"</a>
  }
  if @is_replying {
    <RemarkDialog
      title="Reply to {objection.lead}"
      label="Why can't it change?"
      hint="The question then goes back to {@theirs.lead}."
      on.send={await Server.objections.reply(@theirs.id, @own.id, @decision.seen, value)}
      on.close={@is_replying = false}
    />
  }
}

pub view RemarkDialog(title: Str, label: Str, hint: Str, on.send: Sentence, on.close) {
  fn send(text: Sentence) { await on.send(text) }

  <dialog.Dialog class="roomy" aria-label={title} on.close={on.close()}>
    <h2>{title}</h2>
    <form on.submit={await send(form)}>
      <div><label>{label}<textarea name="text" required autofocus></textarea></label></div>
      <p class="muted">{hint}</p>
      <footer>
        <button type="button" on.click={on.close()}>"Cancel"</button>
        <button class="primary">"Send"</button>
      </footer>
    </form>
  </dialog.Dialog>
}
