// What the server saves, and the rules that it follows. Rows are held in memory, and each change is
// synced to a log on disk before the reply is sent.
part rules

import time { YearMonth }
import server/members
import server/saved_state
import server/store
import ../share/promise { Promise, Sentence, current_month }
import ./loops { has_no_loop }
import ./roles { Role }
import ./survey

// A form shows the message that follows each `where`.
pub type UserName = Text
  where not it.is_blank() and it.char_count() <= 100, "Enter a name of up to 100 characters."

pub type TeamName = Text
  where not it.is_blank() and it.char_count() <= 40, "Enter a name of up to 40 characters."

pub data Team { name: TeamName, lead_id: Text, led_since: Moment, handovers: Int = 0 }

pub type Note = Text where it.char_count() <= 300, "Keep the note to 300 characters."

pub type Stage = planned | delivered | withdrawn

pub data Milestone {
  team_id: Text,
  promise: Promise,
  stage: Stage = :planned,
  note: Note = "",  // Why the promise last changed.
  revision: Text,   // Each change to the promise or the stage gives this a new value.
  changed_at: Moment,
}

// This keeps a whole copy of the promise, so it can never come to cover a later one.
pub data Acceptance { promise: Promise, lead_id: Text, at: Moment }

// A reliance that has ended: its last acceptance, and who stopped relying.
pub data Ending { accepted: Acceptance, lead_id: Text }

pub data Remark { lead_id: Text, text: Sentence, at: Moment }

pub data Objection {
  revision: Text,          // That of the milestone that's objected to.
  handovers: Int? = none,  // How many the objector's team had had. Earlier releases didn't count.
  raised: Remark,
  reply: Remark? = none,
}

// "We haven't received this." `revision` is that of the delivery that it was last said of.
pub data Dispute { revision: Text, raised: Remark, reply: Remark? = none }

pub type Deed =
  | promised(promise: Promise)
  | revised(was: Promise, now: Promise, note: Note)
  | staged(stage: Stage)
  | accepted(relied_id: Text, promise: Promise)
  | stopped_relying(relied_id: Text, promise: Promise)
  | objected(relied_id: Text, promise: Promise, text: Sentence)
  | replied(relied_id: Text, promise: Promise, text: Sentence)
  | agreed_to_drop(relied_id: Text, promise: Promise)
  | disputed(relied_id: Text, promise: Promise, text: Sentence)
  | confirmed_receipt(relied_id: Text, promise: Promise)

// One line of a milestone's history.
pub data Event { person_id: Text, at: Moment, deed: Deed }

// Everyone who is signed in may see all of these rows.
pub type State {
  // By user id. Show these to others, and not email addresses.
  pub names: store.Table<Text, UserName> = store.Table(),
  pub teams: store.Table<Text, Team> = store.Table(),            // by id
  pub milestones: store.Table<Text, Milestone> = store.Table(),  // by id

  // These are by the id of the milestone that relies, and then of the one that it relies on.
  pub readonly reliances: store.Table<(Text, Text), Acceptance> = store.Table(),
  pub objections: store.Table<(Text, Text), Objection> = store.Table(),
  pub wait_starts: store.Table<(Text, Text), Moment> = store.Table(),       // See waits.stet.
  pub readonly endings: store.Table<(Text, Text), Ending> = store.Table(),  // The latest of each.

  // The reliances that a lead had when they lost a team, until they let go of each themselves. The
  // key is the id of the milestone that relies, the lead's, and that of the one that it relies on.
  pub readonly left_behind: store.Table<(Text, Text, Text), ()> = store.Table(),

  // These have the same key, with the lead who raised each, so they outlast a handover.
  pub disputes: store.Table<(Text, Text, Text), Dispute> = store.Table(),

  // By a team's id and a lead's, an id from when they last lost it. Unlike a time, that sorts
  // before every later revision, whatever the clock does.
  pub readonly departures: store.Table<(Text, Text), Text> = store.Table(),

  // By a milestone's id, the last of its months whose end has been dealt with. See month_ends.stet.
  pub ended_months: store.Table<Text, YearMonth> = store.Table(),

  // By the milestone's id and then the event's, which sorts them by time.
  pub history: store.Table<(Text, Text), Event, store.InMemory, HistoryIndexes> = store.Table(),
}

pub State is store.Tables

// By the id of the milestone that relies, the lead's, and that of the one that it relies on.
pub data HistoryIndexes { acceptances: store.Index<(Text, Text, Text)> }

pub HistoryIndexes is store.Indexes<(Text, Text), Event> {
  fn add_keys(edit self, key: (Text, Text), event: Event) {
    :accepted(relied_id, _) = event.deed else return
    @acceptances.add((key.0, event.person_id, relied_id))
  }
}

pub const database = saved_state.Database<State>.new()

// Users sign in with an email address that they've shown is theirs. Their session is in a cookie.
pub const store_options: saved_state.Options = saved_state.Options {
  members: members.Options {
    token_transport: :cookie,
    names: :confirmed_emails,
    // So that an admin who leaves can be removed by another. Any admin can then demote or disable
    // the rest, so say that in your README.
    top_role: Role.admin.rank(),
  },
}

pub State is saved_state.Stored {
  keeps_members = true
  keeps_jobs = true
  staff_role = Role.manager.rank()  // The lowest rank for an export that takes `Staff`.

  // This runs after every change, whichever mutation, job or sign-up made it. If a rule is broken,
  // nothing is saved. A `proved require` shows that no mutation can break that rule.
  fn rules(before: State, after: State, edit tx: saved_state.Tx) {
    // A new table won't compile until it's listed here, as a reminder to give it a rule.
    State {
      names,
      teams,
      milestones: _,
      reliances: _,
      objections: _,
      wait_starts,
      endings: _,
      left_behind: _,
      disputes: _,
      departures,
      ended_months,
      history,
    } = after

    is_manager = tx.role >= Role.manager.rank()

    only_own_name = names.all_changes(before.names, (id, _, _) => id == tx.user_id)
    tx.guard_rule("only a manager can set someone else's name", only_own_name or is_manager)

    kept_managers = tx.keeps_rule(
      "only a manager can add or change a team",
      is_manager or teams.all_changes(before.teams, (_, _, _) => false),
    )
    proved require kept_managers

    kept_teams = tx.keeps_rule(
      "a team is never deleted",
      teams.all_changes(before.teams, (_, _, team) => team is not none),
    )
    proved require kept_teams

    kept_leads = tx.keeps_rule(
      "only its lead can change a milestone, and nobody can delete one",
      changes_only_own_milestones(before, after, tx.user_id),
    )
    proved require kept_leads

    kept_owners =
      tx.keeps_rule("a milestone stays with its team", moves_no_milestone(before, after))
    proved require kept_owners

    kept_promises = tx.keeps_rule(
      "only a planned milestone's promise can change",
      changes_only_planned_promises(before, after),
    )
    proved require kept_promises

    kept_months = tx.keeps_rule(
      "nothing is promised for a month that has ended",
      promises_no_past_month(before, after, tx.now),
    )
    proved require kept_months

    kept_questions = tx.keeps_rule(
      "no milestone is delivered while it has a question of its own",
      delivers_nothing_in_question(before, after),
    )
    proved require kept_questions

    kept_reliances = tx.keeps_rule(
      "only its lead can say what a milestone relies on",
      changes_only_own_reliances(before, after, tx.user_id),
    )
    proved require kept_reliances

    kept_acceptances = tx.keeps_rule(
      "an acceptance is in the user's own name, and of the promise as it stands",
      accepts_only_current_promises(before, after, tx.user_id),
    )
    proved require kept_acceptances

    kept_answers = tx.keeps_rule(
      "adding or dropping a reliance changes only the one that its line of history names",
      adds_or_drops_no_reliance(before, after) or changes_only_the_named_reliance(before, after),
    )
    proved require kept_answers

    is_recorded = records_each_acceptance(before, after)
    tx.guard_rule("each acceptance has its own line of history", is_recorded)
    if not tx.skips_proof {
      proved require has_a_line_for_each_acceptance(before, after)
    }

    kept_apart = tx.keeps_rule(
      "changing a milestone or a team leaves every reliance alone",
      changes_reliances_apart(before, after),
    )
    proved require kept_apart

    kept_endings = tx.keeps_rule(
      "a reliance's ending has its last acceptance, and names whoever stopped relying",
      saves_true_endings(before, after, tx.user_id),
    )
    proved require kept_endings

    kept_handovers = tx.keeps_rule(
      "a handover notes just the reliances that the old lead had",
      notes_all_that_is_left_behind(before, after) and leaves_behind_only_own(before, after),
    )
    proved require kept_handovers

    kept_left_behind = tx.keeps_rule(
      "only a lead's own answer lets go of a reliance that they left behind",
      lets_go_only_by_own_answer(before, after, tx.user_id),
    )
    proved require kept_left_behind

    only_handovers = departures.all_changes(before.departures, ((team_id, lead_id), _, now) => {
      now is not none and before.is_lead(lead_id, team_id) and not after.is_lead(lead_id, team_id)
    })

    tx.guard_rule("only a handover notes when a lead lost their team", only_handovers)

    only_ended = ended_months.all_changes(before.ended_months, (id, _, now) => {
      now is some(month)
        and after.milestones.get(id)?.promise.month == month
        and month < current_month(tx.now)
    })

    tx.guard_rule("a milestone's month is only noted once it has ended", only_ended)

    // `invariants` guards this rule, and this shows that no mutation depends on that guard.
    if not tx.skips_proof {
      proved require if has_no_loop(before) { has_no_loop(after) }
    }

    kept_voices = tx.keeps_rule(
      "nobody can object or reply for a lead",
      speaks_only_for_self(before, after, tx.user_id),
    )
    proved require kept_voices

    kept_disputers = tx.keeps_rule(
      "nobody can dispute a delivery, or reply to that, for a lead",
      disputes_only_for_self(before, after, tx.user_id),
    )
    proved require kept_disputers

    kept_disputes = tx.keeps_rule(
      "only a lead's own answer ends their dispute",
      ends_disputes_only_by_own_answer(before, after, tx.user_id),
    )
    proved require kept_disputes

    only_own_waits = wait_starts.all_changes(
      before.wait_starts,
      ((id, _), _, _) => before.leads_milestone(tx.user_id, id),
    )
    tx.guard_rule("only its lead's actions note when a milestone's wait began", only_own_waits)

    kept_history = tx.keeps_rule(
      "the history is never rewritten",
      history.all_old_rows(before.history, _ => false),
    )
    proved require kept_history

    kept_authors = tx.keeps_rule(
      "the history names whoever acted",
      history.all_new_values(before.history, event => event.person_id, id => id == tx.user_id),
    )
    proved require kept_authors
  }

  // This runs after every change too, and on all the rows if another release has saved them.
  fn invariants(before: State, after: State, edit checks: saved_state.Checks) {
    adds_none = after.reliances.all_changes(before.reliances, (_, was, _) => was is not none)
    was_empty = before.reliances.size() == 0  // It always is at a start.
    is_kept = (adds_none and not was_empty) or loops.can_be_ordered(after)
    checks.guard_rule("no milestone relies on itself", is_kept)

    // So the server only starts on rows that have no loop.
    proved require if checks.have_passed() { is_kept }
    proved require if was_empty and is_kept { has_no_loop(after) }
  }
}

pub proof fn a_new_server_has_no_loop() { claim has_no_loop(State {}) }

// Adds what the user has just done to a milestone's history.
pub fn State.record(edit self, edit tx: saved_state.Tx, milestone_id: Str, take deed: Deed) {
  @history.insert((milestone_id, tx.new_id()), Event { person_id: tx.user_id, at: tx.now, deed })
}

// Other modules can only change a reliance with these two, and main.stet says which may.
pub fn State.put_reliance(edit self, id: Str, relied_id: Str, take acceptance: Acceptance) {
  @reliances.put((id, relied_id), acceptance)
  @objections.remove((id, relied_id))
}

pub fn State.remove_reliance(edit self, id: Str, relied_id: Str, lead_id: Str) {
  accepted = @reliances.get((id, relied_id)) else panic("the caller has found it")
  @endings.put((id, relied_id), Ending { accepted, lead_id })
  @let_go(id, relied_id, lead_id)
  @reliances.remove((id, relied_id))
  @objections.remove((id, relied_id))
  @wait_starts.remove((id, relied_id))
}

// The lead won't be asked about this reliance, unless they lose the team again while it stands.
// Any dispute of theirs ends with it.
pub fn State.let_go(edit self, id: Str, relied_id: Str, lead_id: Str) {
  @left_behind.remove((id, lead_id, relied_id))
  @disputes.remove((id, lead_id, relied_id))
}

// Call this as a lead loses a team. A finished milestone's reliances count, since it may be
// reopened.
pub fn State.note_departure(edit self, edit tx: saved_state.Tx, team_id: Str, lead_id: Str) {
  @departures.put((team_id, lead_id), tx.new_id())
  had = @reliances.all().keys().filter(key => @milestones.get(key.0)?.team_id == team_id)
  leave_behind(edit @left_behind, lead_id, had)
}

fn leave_behind(
  edit left_behind: store.Table<(Text, Text, Text), ()>,
  lead_id: Str,
  had: [(Text, Text)],
) {
  claim every key: (Text, Text, Text) {
    (left_behind.row(key) is not none)
      == ((old left_behind).row(key) is not none or (key.1 == lead_id and had.has((key.0, key.2))))
  }

  for (id, relied_id) in had { left_behind.put((id, lead_id, relied_id), ()) }
}
