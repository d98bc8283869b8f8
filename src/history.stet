// What has happened to a milestone, and who did it.
import server/backend { User }
import ./access
import ./account
import ./state { State }

pub type Deed = state.Deed
pub data Event { key id: Text, person: Text, at: Moment, deed: Deed }

// Gives the newest first.
export query list(user: User, db: State, id: Text) -> List<Event> {
  events = access.history(db, user, id).map(((_, event_id), event) => Event {
    id: event_id,
    person: account.name_of(db, event.person_id),
    at: event.at,
    deed: event.deed,
  })

  events.reversed()
}
