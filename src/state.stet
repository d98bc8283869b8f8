// What the server saves, and the rules that it follows. Rows are held in memory, and each change is
// synced to a log on disk before the reply is sent.
part rules

import time { YearMonth }
import server/members
import server/saved_state
import server/store
import ../share/promise { Promise, Sentence, current_month }
import ./loops { has_no_loop }
import ./roles { Role }
import ./survey

// A form shows the message that follows each `where`.
pub type UserName = Text
  where not it.is_blank() and it.char_count() <= 100, "Enter a name of up to 100 characters."

pub type TeamName = Text
  where not it.is_blank() and it.char_count() <= 40, "Enter a name of up to 40 characters."

pub data Team { name: TeamName, lead_id: Text, led_since: Moment, handovers: Int = 0 }

pub type Note = Text where it.char_count() <= 300, "Keep the note to 300 characters."

pub type Stage = planned | delivered | withdrawn

pub data Milestone {
  team_id: Text,
  promise: Promise,
  stage: Stage = :planned,
  note: Note = "",  // Why the promise last changed.
  revision: Text,   // Each change to the promise or the stage gives this a new value.
  changed_at: Moment,
}

// This keeps a whole copy of the promise, so it can never come to cover a later one.
pub data Acceptance { promise: Promise, lead_id: Text, at: Moment }

// A reliance that has ended: its last acceptance, and who stopped relying.
pub data Ending { accepted: Acceptance, lead_id: Text }

pub data Remark { lead_id: Text, text: Sentence, at: Moment }

pub data Objection {
  revision: Text,          // That of the milestone that's objected to.
  handovers: Int? = none,  // How many the objector's team had had. Earlier releases didn't count.
  raised: Remark,
  reply: Remark? = none,
}

// "We haven't received this." `revision` is that of the delivery that it was last said of.
pub data Dispute { revision: Text, raised: Remark, reply: Remark? = none }

pub type Deed =
  | promised(promise: Promise)
  | revised(was: Promise, now: Promise, note: Note)
  | staged(stage: Stage)
  | accepted(relied_id: Text, promise: Promise)
  | stopped_relying(relied_id: Text, promise: Promise)
  | objected(relied_id: Text, promise: Promise, text: Sentence)
  | replied(relied_id: Text, promise: Promise, text: Sentence)
  | agreed_to_drop(relied_id: Text, promise: Promise)
  | disputed(relied_id: Text, promise: Promise, text: Sentence)
  | confirmed_receipt(relied_id: Text, promise: Promise)

// One line of a milestone's history.
pub data Event { person_id: Text, at: Moment, deed: Deed }

// Everyone who is signed in may see all of these rows.
pub type State {
  // By user id. Show these to others, and not email addresses.
  pub names: store.Table<Text, UserName> = store.Table(),
  pub teams: store.Table<Text, Team> = store.Table(),            // by id
  pub milestones: store.Table<Text, Milestone> = store.Table(),  // by id

  // These are by the id of the milestone that relies, and then of the one that it relies on.
  pub readonly reliances: store.Table<(Text, Text), Acceptance> = store.Table(),
  pub objections: store.Table<(Text, Text), Objection> = store.Table(),
  pub wait_starts: store.Table<(Text, Text), Moment> = store.Table(),       // See waits.stet.
  pub readonly endings: store.Table<(Text, Text), Ending> = store.Table(),  // The latest of each.

  // The reliances that a lead had when they lost a team, until they let go of each themselves. The
  // key is the id of the milestone that relies, the lead's, and that of the one that it relies on.
  pub readonly left_behind: store.Table<(Text, Text, Text), ()> = store.Table(),

  // These have the same key, with the lead who raised each, so they outlast a handover.
  pub disputes: store.Table<(Text, Text, Text), Dispute> = store.Table(),

  // By a team's id and a lead's, an id from when they last lost it. Unlike a time, that sorts
  // before every later revision, whatever the clock does.
  pub readonly departures: store.Table<(Text, Text), Text> = store.Table(),

  // By a milestone's id, the last of its months whose end has been dealt with. See month_ends.stet.
  pub ended_months: store.Table<Text, YearMonth> = store.Table(),

  // By the milestone's id and then the event's, which sorts them by time.
  pub history: store.Table<(Text, Text), Event, store.InMemory, HistoryIndexes> = store.Table(),
}

pub State is store.Tables

// By the id of the milestone that relies, the lead's, and that of the one that it relies on.
pub data HistoryIndexes { acceptances: store.Index<(Text, Text, Text)> }

pub HistoryIndexes is store.Indexes<(Text, Text), Event> {
  fn add_keys(edit self, key: (Text, Text), event: Event) {
    :accepted(relied_id, _) = event.deed else return
    @acceptances.add((key.0, event.person_id, relied_id))
  }
}

pub const database = saved_state.Database<State>.new()

// Users sign in with an email address that they've shown is theirs. Their session is in a cookie.
pub const store_options: saved_state.Options = saved_state.Options {
  members: members.Options {
    token_transport: :cookie,
    names: :confirmed_emails,
    // So that an admin who leaves can be removed by another. Any admin can then demote or disable
    // the rest, so say that in your README.
    top_role: Role.admin.rank(),
  },
}

pub State is saved_state.Stored {
  keeps_members = true
  keeps_jobs = true
  staff_role = Role.manager.rank()  // The lowest rank for an export that takes `Staff`.

  // This runs after every change, whichever mutation, job or sign-up made it. If a rule is broken,
  // nothing is saved. The rules are in rules.stet.
  fn rules(before: State, after: State, edit tx: saved_state.Tx) {
    // A new table won't compile until it's listed here, as a reminder to give it a rule.
    State {
      names: _,
      teams: _,
      milestones: _,
      reliances: _,
      objections: _,
      wait_starts: _,
      endings: _,
      left_behind: _,
      disputes: _,
      departures: _,
      ended_months: _,
      history: _,
    } = after

    keep_team_rules(before, after, edit tx)
    keep_milestone_rules(before, after, edit tx)
    keep_reliance_rules(before, after, edit tx)
    keep_handover_rules(before, after, edit tx)
    keep_disagreement_rules(before, after, edit tx)
    keep_history_rules(before, after, edit tx)

    // `invariants` guards this rule, and this shows that no mutation depends on that guard. Keep it
    // here, since the groups' proofs are only passed on to each mutation if this has one of its
    // own.
    if not tx.skips_proof {
      proved require if has_no_loop(before) { has_no_loop(after) }
    }
  }

  // This runs after every change too, and on all the rows if another release has saved them.
  fn invariants(before: State, after: State, edit checks: saved_state.Checks) {
    adds_none = after.reliances.all_changes(before.reliances, (_, was, _) => was is not none)
    was_empty = before.reliances.size() == 0  // It always is at a start.
    is_kept = (adds_none and not was_empty) or loops.can_be_ordered(after)
    checks.guard_rule("no milestone relies on itself", is_kept)

    // So the server only starts on rows that have no loop.
    proved require if checks.have_passed() { is_kept }
    proved require if was_empty and is_kept { has_no_loop(after) }
  }
}

pub proof fn a_new_server_has_no_loop() { claim has_no_loop(State {}) }

// Adds what the user has just done to a milestone's history.
pub fn State.record(edit self, edit tx: saved_state.Tx, milestone_id: Str, take deed: Deed) {
  @history.insert((milestone_id, tx.new_id()), Event { person_id: tx.user_id, at: tx.now, deed })
}

// Other modules can only change a reliance with these two, and main.stet says which may.
pub fn State.put_reliance(edit self, id: Str, relied_id: Str, take acceptance: Acceptance) {
  @reliances.put((id, relied_id), acceptance)
  @objections.remove((id, relied_id))
}

pub fn State.remove_reliance(edit self, id: Str, relied_id: Str, lead_id: Str) {
  accepted = @reliances.get((id, relied_id)) else panic("the caller has found it")
  @endings.put((id, relied_id), Ending { accepted, lead_id })
  @let_go(id, relied_id, lead_id)
  @reliances.remove((id, relied_id))
  @objections.remove((id, relied_id))
  @wait_starts.remove((id, relied_id))
}

// The lead won't be asked about this reliance, unless they lose the team again while it stands.
// Any dispute of theirs ends with it.
pub fn State.let_go(edit self, id: Str, relied_id: Str, lead_id: Str) {
  @left_behind.remove((id, lead_id, relied_id))
  @disputes.remove((id, lead_id, relied_id))
}

// Call this as a lead loses a team. A finished milestone's reliances count, since it may be
// reopened.
pub fn State.note_departure(edit self, edit tx: saved_state.Tx, team_id: Str, lead_id: Str) {
  @departures.put((team_id, lead_id), tx.new_id())
  had = @reliances.all().keys().filter(key => @milestones.get(key.0)?.team_id == team_id)
  leave_behind(edit @left_behind, lead_id, had)
}

fn leave_behind(
  edit left_behind: store.Table<(Text, Text, Text), ()>,
  lead_id: Str,
  had: [(Text, Text)],
) {
  claim every key: (Text, Text, Text) {
    (left_behind.row(key) is not none)
      == ((old left_behind).row(key) is not none or (key.1 == lead_id and had.has((key.0, key.2))))
  }

  for (id, relied_id) in had { left_behind.put((id, lead_id, relied_id), ()) }
}
