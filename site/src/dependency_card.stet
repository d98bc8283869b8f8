// One milestone's reliance on another, in full or as a row of a list.
import calls
import locale
import widgets/relative_time { RelativeTime }
import ../../share/promise { Promise, month_text }
import ../../src/cards { Card }
import ../../src/dependencies { Acceptance, Dependency }
import ../../src/relied { Relied, SetAside }
import ./answer_buttons { AnswerButtons }
import ./comparison { Comparison }
import ./relying_buttons { ConfirmReceiptButton }
import ./standing { StandingBadge, WarningBadges, is_too_late }

// `names_both` is for a screen that isn't about the milestone that relies.
pub view DependencyCard(dependency: Dependency, names_both: Bool = false) {
  live relied = dependency.relied.card
  live verb = if dependency.question?.issue is some(:dropped(_)) {
    "relied on"
  } else {
    "relies on"
  }

  <article class="card stack dependency" class.in-question={dependency.question is not none}>
    <Heading own={dependency.relying} verb={if names_both { @verb } else { none }} relied={@relied}>
      // "Firm" beside a question would look as if nothing were wrong.
      if dependency.question is none or @relied.standing != :firm {
        <StandingBadge standing={@relied.standing}/>
      }
      <WarningBadges card={@relied}/>
    </Heading>
    if dependency.question is not none { <p class="trouble">{describe(dependency)}</p> }
    if dependency.old_promise is some(was) {
      <Comparison
        was={was.promise}
        now={@relied.promise}
        was_label={acceptance_text(was.accepted)}
        now_label={
          if @relied.standing == :withdrawn { "When it was withdrawn" } else { "Promised now" }
        }
      />
      if not dependency.note.is_blank() { <Remark speaker={@relied.team} text={dependency.note}/> }
    } else {
      <PromiseLine promise={@relied.promise}/>
    }
    <Exchange dependency={dependency}/>
    <div class="row answers">
      if dependency.question is none {
        <small class="muted">{acceptance_text(dependency.last_accepted)}</small>
      }
      <Awaited dependency={dependency}/>
      <AnswerButtons dependency={dependency}/>
    </div>
  </article>
}

// A dispute that has no reliance to be shown with.
pub view SetAsideCard(own: Card, relied: Relied) {
  live decision = calls.deciding_on(relied.revision)

  <article class="card stack dependency">
    <Heading own={own} relied={relied.card}>
      <StandingBadge standing={relied.card.standing}/>
    </Heading>
    <PromiseLine promise={relied.card.promise}/>
    <DisputeRemarks own={own} relied={relied}/>
    if own.is_mine {
      <div class="row answers">
        <ConfirmReceiptButton own={own} relied={relied.card} revision={@decision.seen}/>
      </div>
    }
  </article>
}

// It only names `own` if there's a verb to put between the two. `children` are the badges.
view Heading(own: Card, verb: Str? = none, relied: Card, children: view()) {
  <header class="row">
    <h3>
      if verb is some(words) { <MilestoneLink card={own}/>" {words} " }
      <MilestoneLink card={relied}/>
    </h3>
    <span class="muted">"{relied.team} · {relied.lead}"</span>
    children()
  </header>
}

view PromiseLine(promise: Promise) {
  <p><b>"{month_text(promise.month)}: "</b>{promise.wording}</p>
}

// Shows a reliance from the side of the milestone that relies.
pub view DependencyRow(dependency: Dependency) {
  <li>
    <div>
      <MilestoneLink card={dependency.relying}/>
      <small>{describe(dependency)}</small>
      <Exchange dependency={dependency}/>
      <Awaited dependency={dependency}/>
    </div>
    <StandingBadge standing={dependency.relying.standing}/>
  </li>
}

pub view MilestoneLink(card: Card) { <a href="/milestones/{card.id}">{card.promise.title}</a> }

view Exchange(dependency: Dependency) {
  <DisputeRemarks own={dependency.relying} relied={dependency.relied}/>
  if dependency.question?.issue is some(:unsettled(_, some(objection))) {
    <Remark speaker="{objection.raised.lead} objects" text={objection.raised.text}/>
    if objection.reply is some(reply) { <Remark speaker="{reply.lead} replies" text={reply.text}/> }
  }
}

view DisputeRemarks(own: Card, relied: Relied) {
  dispute = relied.dispute else return

  <Remark speaker="{dispute.raised.lead} disputes the delivery" text={dispute.raised.text}/>
  if dispute.reply is some(reply) { <Remark speaker="{reply.lead} replies" text={reply.text}/> }
  if dispute.set_aside is some(reason) {
    <p class="muted set-aside">"That dispute is set aside {how_long(reason, own, relied.card)}."</p>
  }
}

fn how_long(reason: SetAside, own: Card, relied: Card) -> Text {
  match reason {
    :not_delivered => "until it's delivered again"
    :no_reliance if own.standing is :delivered | :withdrawn =>
      "while {own.promise.title} is {own.standing.name}"
    :no_reliance | :dropped => "while {own.promise.title} doesn't rely on {relied.promise.title}"
  }
}

view Remark(speaker: Str, text: Str) { <p class="remark"><b>"{speaker}: "</b>{text}</p> }

view Awaited(dependency: Dependency) {
  if dependency.question is some(question) {
    <WaitingFor lead={question.lead} since={question.since}/>
  }
}

pub view WaitingFor(lead: Str, since: Moment) {
  <span class="awaited muted">
    "Waiting for {lead}, asked "
    <RelativeTime at={since} is_past={true}/>
  </span>
}

fn acceptance_text(accepted: Acceptance) -> Text {
  "{accepted.lead} accepted, {locale.moment_date(accepted.at)}"
}

pub fn describe(dependency: Dependency) -> Text {
  Dependency { relying, question, .. } = dependency
  (relied, accepted_by) = (dependency.relied.card, dependency.last_accepted.lead)
  (title, own_title) = (relied.promise.title, relying.promise.title)
  lateness = "{title} is due in {month_text(relied.promise.month)}, after {own_title} in {month_text(relying.promise.month)}."
  if_late = if is_too_late(relied, relying) { " {lateness}" } else { "" }
  issue = question?.issue else return "{accepted_by} has accepted {title} as it stands."
  match issue {
    :unsettled(:withdrawn, _) => "{relied.team} has withdrawn {title}."
    :unsettled(:changed, _) =>
      "{relied.team} has changed {title} since {accepted_by} accepted it.{if_late}"
    :unsettled(:new_lead, _) =>
      "{accepted_by} accepted {title}, but no longer leads {relying.team}.{if_late}"
    :unsettled(:too_late, _) => lateness
    :disputed(:raised) => "{relying.lead} hasn't received {title}."
    :disputed(:replied) =>
      "{relied.team} has replied about {title}. Has {relying.lead} received it?"
    :disputed(:delivered_again) =>
      "{relied.team} has delivered {title} again. Has {relying.lead} received it?"
    :dropped(dropper) =>
      "{dropper} dropped {title} while {relying.lead} wasn't leading {relying.team}.{if_late}"
  }
}
