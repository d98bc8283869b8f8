// How a milestone's standing is shown, wherever it appears.
import icons { Icon }
import ../../src/cards { Card, Standing }

// A delivered promise is no longer due.
pub fn is_too_late(relied: Card, relying: Card) -> Bool {
  relied.standing != :delivered and relied.promise.month > relying.promise.month
}

pub table label(standing: Standing) -> Str {
  :firm      => "Firm"
  :shaky     => "Shaky"
  :delivered => "Delivered"
  :withdrawn => "Withdrawn"
}

table tone(standing: Standing) -> Literal {
  :firm  => "success"
  :shaky => "warning"
  else   => "muted"
}

pub view StandingIcon(standing: Standing) {
  match standing {
    :firm => <Icon name={icons.anchor}/>
    :shaky => <Icon name={icons.activity}/>
    :delivered => <Icon name={icons.check}/>
    :withdrawn => <Icon name={icons.ban}/>
  }
}

pub view StandingBadge(standing: Standing) {
  <span class="badge {tone(standing)}"><StandingIcon standing={standing}/>{label(standing)}</span>
}

pub view WarningBadges(card: Card) {
  if card.is_overdue { <span class="badge danger">"Overdue"</span> }
  if card.is_disputed { <span class="badge danger">"Disputed"</span> }
}
