// A question as the screens list it, which is about a reliance or a missed month.
import time { YearMonth }
import ./cards { Card, Reading }
import ./dependencies { Dependency }
import ./state { State }
import ./survey { MonthQuestion, Question }

pub data Overdue { card: Card, revision: Text, since: Moment }
pub type Matter = reliance(Dependency) | month(Overdue)

pub fn Matter.new(reading: Reading, question: Question) -> Matter {
  claim is_true(reading.db, reading.survey.this_month, result)

  match question {
    :reliance(it) => :reliance(Dependency(reading, it.id, it.relied_id))
    :month(it) => :month(Overdue(reading, it))
  }
}

pub fn Overdue.new(reading: Reading, question: MonthQuestion) -> Overdue {
  revision = reading.survey.plans[question.id].milestone.revision
  Overdue { card: reading.card(question.id), revision, since: question.since }
}

pub spec fn is_true(db: State, this_month: YearMonth, shown: Matter) -> Bool {
  match shown {
    :reliance(dependency) => dependencies.is_true(db, this_month, dependency)
    :month(overdue) => cards.is_true(db, this_month, overdue.card)
  }
}
