import server/scenarios { checkpoint, wait }
import ./helpers/actions {
  accepting, changed, moved, objecting, promise_of, promised, rely, set_stage_of,
}
import ./helpers/outcomes { was_asked_at }
import ./helpers/samples { Chain, firm_chain }
import ./main { play }

with scenarios

test "a lead can't restart their wait with something that doesn't settle the question" {
  play(() => {
    Chain { ann, bo, api, app, .. } = firm_chain()
    moved_at = checkpoint().at
    late = moved(ann, api, "2027-08")
    wait(2h)
    bo.client.send(accepting(app, late))
    _ = changed(bo, app, each(promise_of("Better app", "2027-05"), promise_of("App", "2027-06")))
    expect was_asked_at("bo", moved_at)
  })
}

test "a wait doesn't count the time when no answer was owed" {
  play(() => {
    Chain { ann, bo, cy, api, app, launch } = firm_chain()
    rely(cy, launch, promised(ann, "Docs", "2027-05"))
    set_stage_of(bo, app, :delivered)
    _ = moved(ann, api, "2027-05")
    wait(2h)
    later = checkpoint().at
    _ = moved(cy, launch, "2027-04")
    expect was_asked_at("cy", later)
    set_stage_of(bo, app, :planned)
    expect was_asked_at("bo", later)
  })
}

test "a wait starts again when an objection lapses" {
  play(() => {
    Chain { ann, bo, api, app, .. } = firm_chain()
    bo.client.send(objecting(app, moved(ann, api, "2027-08")))
    wait(2h)
    later = checkpoint().at
    set_stage_of(ann, api, :delivered)
    expect was_asked_at("bo", later)
  })
}
