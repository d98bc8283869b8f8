// A milestone as every screen shows it.
import time { YearMonth }
import server/backend { User }
import ../share/promise { Promise, current_month }
import ./access
import ./brief
import ./firmness { Plan }
import ./loops { has_no_loop }
import ./state { State }
import ./survey { Survey }

pub type Standing = shaky | firm | delivered | withdrawn

pub data Card {
  key id: Text,
  promise: Promise,
  team_id: Text,
  team: Text,
  lead: Text,
  standing: Standing,
  is_overdue: Bool,
  is_disputed: Bool = false,
  is_mine: Bool = false,
  waiting_for: List<Text>,  // The names of the leads whose answers it needs.
}

// The roadmap as one person reads it at one moment.
pub type Reading {
  pub readonly survey: Survey,
  names: Map<Text, state.UserName>,
  own_team_ids: List<Text>,

  // The rows that were read, and who by, for getting more of them from access.stet.
  pub readonly db: read State,
  pub readonly user: User,
}
  claim firmness.are_loaded(@db, @survey.plans)

pub fn Reading.new(db: State, user: User, now: Moment) -> Reading {
  claim identical(result.db, db) and result.survey.this_month == current_month(now)

  Reading {
    survey: Survey(access.plans(db, user), current_month(now)),
    names: access.names(db, user),
    own_team_ids: access.own_team_ids(db, user),
    db,
    user,
  }
}

pub fn Reading.name_of(self, person_id: Str) -> Text { @names[person_id] }

pub fn Reading.card(self, id: Str) -> Card {
  claim result.id == id and is_true(@db, @survey.this_month, result)

  proof firmness.carries_over(@db, @survey.plans, @survey.this_month, @survey.firm)
  proof brief.has_one_answer(@db, @survey.this_month, @survey.firm)
  proof survey.what_is_shaky_waits_for_someone(@db, @survey, id)
  Plan { milestone, team, .. } = @survey.plans[id]
  Card {
    id,
    promise: milestone.promise,
    team_id: milestone.team_id,
    team: team.name,
    lead: @name_of(team.lead_id),
    standing: standing(milestone.stage, is_firm: @survey.firm.has(id)),
    is_overdue: @survey.plans[id].is_overdue(@survey.this_month),
    is_disputed: @survey.disputed.has(id),
    is_mine: @own_team_ids.has(milestone.team_id),
    waiting_for: @survey.awaited(id).map(lead_id => @name_of(lead_id)),
  }
}

// Gives the soonest first, and those of one month in the order that they were added.
pub fn Reading.cards(self, ids: [Text]) -> List<Card> {
  claim every card in result { ids.has(card.id) and is_true(@db, @survey.this_month, card) }
  claim every id in ids {
    any card in result { card.id == id }
  }

  ids.sorted().map(id => @card(id)).sorted_by(card => card.promise.month)
}

table standing(stage: state.Stage, is_firm: Bool) -> Standing {
  :planned   | true  => :firm
  :planned   | false => :shaky
  :delivered | _     => :delivered
  :withdrawn | _     => :withdrawn
}

// The card has the saved promise, and the standing that the brief gives it. If it's planned, it
// names someone to wait for just when it's shaky.
pub spec fn is_true(db: State, this_month: YearMonth, card: Card) -> Bool {
  saved = db.milestones.row(card.id) else return false
  is_firm = brief.is_firm(db, this_month, card.id)
  if card.is_overdue != brief.is_overdue(db, this_month, card.id) { return false }
  card.promise == saved.promise and match saved.stage {
    :planned => if has_no_loop(db) {
      card.standing == (if is_firm { :firm } else { :shaky })
        and card.waiting_for.is_empty() == is_firm
    }
    :delivered => card.standing == :delivered
    :withdrawn => card.standing == :withdrawn
  }
}
