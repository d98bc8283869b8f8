import server/scenarios { checkpoint, wait }
import ./helpers/actions {
  accepting, changed, moved, objecting, promise_of, promised, rely, set_stage_of,
}
import ./helpers/leads { Lead }
import ./helpers/outcomes { since_of }
import ./helpers/samples { Chain, firm_chain }
import ./inbox
import ./main { play }

with scenarios

fn hours_waited(lead: Lead) -> List<Int> {
  questions = lead.client.send(Server.inbox.get()).to_answer
  questions.map(question => (checkpoint().at - since_of(question).ms()) / 1h.ms())
}

test "a lead can't restart their wait with something that doesn't settle the question" {
  play(() => {
    Chain { ann, bo, api, app, .. } = firm_chain()
    late = moved(ann, api, "2027-08")
    wait(2h)
    bo.client.send(accepting(app, late))
    _ = changed(bo, app, each(promise_of("Better app", "2027-05"), promise_of("App", "2027-06")))
    expect hours_waited(bo) == [2]
  })
}

test "a wait doesn't count the time when no answer was owed" {
  play(() => {
    Chain { ann, bo, cy, api, app, launch } = firm_chain()
    rely(cy, launch, promised(ann, "Docs", "2027-05"))
    set_stage_of(bo, app, :delivered)
    _ = moved(ann, api, "2027-05")
    wait(2h)
    _ = moved(cy, launch, "2027-04")
    expect hours_waited(cy) == [0]
    set_stage_of(bo, app, :planned)
    expect hours_waited(bo) == [0]
  })
}

test "a wait starts again when an objection lapses" {
  play(() => {
    Chain { ann, bo, api, app, .. } = firm_chain()
    bo.client.send(objecting(app, moved(ann, api, "2027-08")))
    wait(2h)
    set_stage_of(ann, api, :delivered)
    expect hours_waited(bo) == [0]
  })
}
