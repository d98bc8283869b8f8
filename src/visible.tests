import calls { Edit, Seen }
import server/scenarios
import ../share/promise { Promise }
import ./account { signed_in }
import ./helpers/actions { changed, disputing, moved, objecting, set_stage_of, standing_by }
import ./helpers/samples { Chain, firm_chain }
import ./main { play }
import ./milestones
import ./objections
import ./people
import ./teams { TeamDetails }

with scenarios

type Field =
  | title
  | wording
  | new_title
  | new_wording
  | objection
  | reply
  | dispute
  | dispute_reply
  | team
  | new_team_name
  | person

const invisible: List<Text> = ["\u{200b}", "\u{200e}", "\u{ad} \u{2060}", "\u{3164}", "\u{7}"]

test "each text that's required is taken just when there's something to see in it" {
  set_time_limit(5m)
  play(() => {
    (chain, field) = (firm_chain(), Field.all[each(0..11)])
    if field is :objection | :reply { _ = moved(chain.ann, chain.api, "2027-08") }
    if field is :reply { chain.bo.client.send(objecting(chain.app, chain.api)) }
    if field is :dispute | :dispute_reply { set_stage_of(chain.ann, chain.api, :delivered) }
    if field is :dispute_reply { chain.bo.client.send(disputing(chain.app, chain.api)) }

    // A name's type already rules out what's blank, so such a call can't be made.
    is_name = field is :team | :new_team_name | :person
    for text in invisible.filter(it => not (is_name and it.is_blank())) {
      expect enter(chain, field, text) fails e and e.kind is :invalid
    }

    enter(chain, field, "\u{200e}{each("a", "計", "🚀")}")
  })
}

fn enter(chain: Chain, field: Field, text: Str) {
  Chain { ann, bo, api, app, .. } = chain
  (titled, worded) =
    (Promise { ..api.promise, title: text }, Promise { ..api.promise, wording: text })
  team = TeamDetails { name: "Platform", lead_id: ann.id }
  admin = signed_in("admin")
  match field {
    :title => _ = ann.client.send(Server.milestones.add(ann.team_id, titled))
    :wording => _ = ann.client.send(Server.milestones.add(ann.team_id, worded))
    :new_title => _ = changed(ann, api, titled)
    :new_wording => _ = changed(ann, api, worded)
    :objection => bo.client.send(objecting(app, api, text))
    :reply => ann.client.send(Server.objections.reply(app.id, api.id, Seen.of("Too late."), text))
    :dispute => bo.client.send(disputing(app, api, text))
    :dispute_reply => ann.client.send(standing_by(app, api, text))
    :team => _ = admin.send(Server.teams.add(TeamDetails { ..team, name: text }))
    :new_team_name => {
      change = Edit.of(team, TeamDetails { ..team, name: text })
      _ = admin.send(Server.teams.update(ann.team_id, change))
    }
    :person => admin.send(Server.people.invite(text, "di@example.com", :member))
  }
}
