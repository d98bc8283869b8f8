// Bo and Cy rely on the same promises, keep their inboxes open, and give the same answers. Then Bo
// presses Accept all where Cy presses each single Accept, so her page says what his has to do.
import random { Rng }
import test_tabs { BrowserTab, css }
import server/scenarios { wait }
import ../share/promise { Promise }
import ./helpers/actions {
  Known, changed, objecting, promise_of, promised, rely, replying, set_stage_of,
}
import ./helpers/leads { Lead, lead_of }
import ./inbox
import ./main { play }

with scenarios, test_tabs

test "Accept all is stopped once whenever one of its single Accepts is" {
  set_time_limit(5m)
  play(() => {
    var twins = Twins(), rng = random.new(each(1..=3))
    for _ in 0..15 {
      for _ in 0..1 + 5 * rng.below(2) { twins.change_a_promise(edit rng) }
      twins.open_inboxes()
      for _ in 0..=rng.below(3) { twins.take_drawn_step(edit rng) }
      twins.compare_presses()
    }
  })
}

// `own` relies on each of Ann's promises.
data Twin { lead: Lead, own: Known, tab: BrowserTab }

fn Twin.new(team: Str, name: Str, promises: [Known]) -> Twin {
  lead = lead_of(team, name)
  own = promised(lead, "{team} app", "2027-06")
  for relied in promises { rely(lead, own, relied) }
  Twin { lead, own, tab: lead.client.open_tab("/inbox") }
}

// The ids of the promises that their Accept all covers.
fn Twin.covered(self) -> List<Text> {
  @lead.client.send(Server.inbox.get()).to_accept.map(it => copy it.relied_id)
}

fn accept_button(relied_id: Str) -> Text {
  css("article:has(a[href='/milestones/{relied_id}']) button", text: "Accept")
}

type Twins { ann: Lead, promises: List<Known>, bo: Twin, cy: Twin, has_ann_acted: Bool = false }

fn Twins.new() -> Twins {
  ann = lead_of("Platform", "ann")
  promises = ["API", "Auth", "Maps", "Mail"].map(title => promised(ann, title, "2027-04"))
  Twins { ann, promises, bo: Twin("Mobile", "bo", promises), cy: Twin("Web", "cy", promises) }
}

fn Twins.both(self) -> List<Twin> { [@bo, @cy] }

fn Twins.open_inboxes(edit self) {
  for twin in @both() { twin.tab.reload() }
  @has_ann_acted = false
}

// There are few wordings, so that one is often changed back. August is too late for the twins.
fn Twins.change_a_promise(edit self, edit rng: Rng) {
  edit known = @promises[rng.below(@promises.size)]
  month = if rng.below(4) == 0 { "2027-08" } else { "2027-04" }
  promise = Promise { ..promise_of(known.promise.title, month), wording: "Part {rng.below(3)}." }
  known = changed(@ann, known, promise)
  @has_ann_acted = true
}

fn Twins.take_drawn_step(edit self, edit rng: Rng) {
  relied = copy @promises[rng.below(@promises.size)]
  is_covered = @bo.covered().has(relied.id)
  match rng.below(10) {
    0..=4 if is_covered => {
      for twin in @both() {
        twin.tab.set_network(:late_request(2s), optional: true)
        twin.tab.click(accept_button(relied.id))
      }

      if rng.below(3) > 0 { @change_a_promise(edit rng) }
    }
    5 if is_covered => {
      for twin in @both() {
        twin.lead.client.send(objecting(twin.own, relied))
        @ann.client.send(replying(twin.own, relied))
      }

      @has_ann_acted = true
    }
    6 => {
      set_stage_of(@ann, relied, :withdrawn)
      wait(5s)
      set_stage_of(@ann, relied, :planned)
      @has_ann_acted = true
    }
    7 if is_covered => wait(11m)
    else => @change_a_promise(edit rng)
  }

  wait(5s)
  for twin in @both() { twin.tab.set_network(:ok) }
}

fn Twins.compare_presses(self) {
  covered = @bo.covered()
  if covered.size < 2 { return }

  for relied_id in covered { @cy.tab.click(accept_button(relied_id)) }
  stopped = @cy.covered()
  @bo.tab.click("Accept all {covered.size}")
  if not stopped.is_empty() { expect @bo.covered() == covered }
  if not @has_ann_acted { expect @bo.covered().is_empty() }

  for relied_id in stopped { @cy.tab.click(accept_button(relied_id)) }
  if not @bo.covered().is_empty() { @bo.tab.click("Accept all {covered.size}") }
  expect @bo.covered().is_empty() and @cy.covered().is_empty()
}
