// The proofs stop at what the server sends, so this compares what the screens say with the model.
import random
import test_tabs { BrowserTab, css }
import server/scenarios
import ../share/promise { month_text }
import ./account { signed_in }
import ./main { play }
import ./model { Pair, manager }
import ./model_runs { Run }

with scenarios, test_tabs

test "each screen shows the standing that the model gives a milestone" {
  set_time_limit(5m)
  play(() => {
    var run = Run(), rng = random.new(each(1, 2, 3))
    for _ in 0..3 {
      for _ in 0..40 { run.take_step(edit rng, :anything) }
      tab = signed_in(manager).open_tab("/?finished=true")
      for place, _ in run.ids { check_board(tab, run, place) }
      tab.visit("/status")
      for place, _ in run.ids { check_status(tab, run, place) }
      for place, _ in run.ids { check_own_screen(tab, run, place) }
      tab.close()
    }
  })
}

fn check_board(tab: BrowserTab, run: Run, place: Int) {
  standing = run.model.standing(place).name
  caption = match run.model.awaited(place) {
    [] => "{standing}"
    [lead] => "waiting for {lead}"
    leads => "waiting for {leads.size} leads"
  }

  shown = tab.texts(css(".milestone.{standing}[href='/milestones/{run.ids[place]}'] small"))
  expect shown.map(it => it.lower_ascii()) == [caption]
}

fn check_status(tab: BrowserTab, run: Run, place: Int) {
  standing = run.model.standing(place)
  cells = tab.texts(css("tr:has(a[href='/milestones/{run.ids[place]}']) td"))
  if standing is :delivered | :withdrawn {
    expect cells.is_empty()
    return
  }

  expect cells[3].lower_ascii() == standing.name
  expect cells[4].replace(",", "").words().map(it => Text(it)).sorted() == run.model.awaited(place)
}

fn check_own_screen(tab: BrowserTab, run: Run, place: Int) {
  tab.visit("/milestones/{run.ids[place]}")
  verdict = tab.texts(css(".verdict"))[0].lower_ascii()
  expect verdict.starts_with(run.model.standing(place).name)
  expect run.model.awaited(place).all(lead => verdict.contains(lead))
}

test "each reliance shows the old promise that the model gives it, under whoever accepted that" {
  set_time_limit(5m)
  play(() => {
    var run = Run(), rng = random.new(each(1, 2, 3))
    while run.ids.size < 3 { run.take_step(edit rng, :lending) }
    for _ in 0..25 {
      for _ in 0..4 { run.take_step(edit rng, :lending) }
      (model, lead) = (run.model, run.model.lead_of(0))
      if not model.can_sign_in(lead) { continue }
      pairs = (model.pairs() + model.dropped_pairs()).filter(pair => pair.0 == 0)
      tab = signed_in(lead).open_tab("/milestones/{run.ids[0]}")
      for pair in pairs {
        check_old_promise(tab, run, pair, card_with([run.ids[pair.1]]))
      }

      tab.visit("/inbox")
      for pair in pairs.filter(it => model.is_in_question(it)) {
        check_old_promise(tab, run, pair, card_with([run.ids[0], run.ids[pair.1]]))
      }

      tab.close()
    }
  })
}

// Selects the card whose heading has links to these milestones, in this order.
fn card_with(ids: [Text]) -> Text {
  "article:has(h3 {ids.map(id => "a[href='/milestones/{id}']").join(" ~ ")})"
}

fn check_old_promise(tab: BrowserTab, run: Run, pair: Pair, card: Str) {
  expect tab.count(css(card)) == 1
  shown = tab.texts(css("{card} .was > *"))
  (name, old_promise) = run.model.compared_with(pair) else {
    expect shown.is_empty()
    return
  }

  expect shown == [
    "{name} accepted, Mar 1, 2027",
    month_text(old_promise.month),
    old_promise.title,
    old_promise.wording,
  ]
}

test "a lead is shown each of their disputes, and whether it's set aside, and can end it" {
  set_time_limit(5m)
  play(() => {
    var run = Run(), rng = random.new(each(1, 2, 3))
    while run.ids.size < 3 { run.take_step(edit rng, :disputing) }
    for _ in 0..30 {
      for _ in 0..5 { run.take_step(edit rng, :disputing) }
      for place in 1..=2 { check_disputes(run, (place, 0)) }
    }
  })
}

fn check_disputes(run: Run, pair: Pair) {
  (model, lead) = (run.model, run.model.lead_of(pair.0))
  if not model.can_sign_in(lead) or not model.disputes.any((key, _) => key.1 == pair) { return }
  tab = signed_in(lead).open_tab("/milestones/{run.ids[pair.0]}")
  check_dispute(tab, run, pair, card_with([run.ids[pair.1]]))
  if model.is_in_question(pair) {
    tab.visit("/inbox")
    check_dispute(tab, run, pair, card_with([run.ids[pair.0], run.ids[pair.1]]))
  }

  tab.close()
}

fn check_dispute(tab: BrowserTab, run: Run, pair: Pair, card: Str) {
  lead = run.model.lead_of(pair.0)
  has_dispute = run.model.disputes.has((lead, pair))
  is_set_aside = has_dispute and run.model.counting_dispute(pair) is none
  expect tab.texts(css("{card} .remark")).has("{lead} disputes the delivery: No.") == has_dispute
  expect tab.is_visible(css("{card} button", text: "Confirm receipt")) == has_dispute
  expect tab.texts(css(card)).any(it => it.contains("set aside")) == is_set_aside
}
