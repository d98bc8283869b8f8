// Whether the screens fit. These run in Chromium, since the simulated browser has no layout.
import calls { Seen }
import test_tabs { BrowserTab, css }
import server/scenarios
import ../share/promise { Promise }
import ./account { signed_in }
import ./disputes
import ./helpers/actions {
  Known, changed, disputing, objecting, promise_of, rely, seen_now, set_stage_of, stop_relying,
}
import ./helpers/leads { Lead, hand_over }
import ./helpers/samples { Five, five_milestones }
import ./main { play }
import ./milestones
import ./people { invite_only }
import ./teams { TeamDetails }

with scenarios, test_tabs

test "after a slip, each milestone's screen fits, and its questions can be read to the end" {
  set_time_limit(2m)
  play(() => {
    Five { ann, api, app, launch, .. } = five_milestones()
    title = each("Billing and invoicing API for all our regions and currencies", "W".repeat(60))
    _ = changed(ann, api, Promise { ..promise_of("API", "2027-08"), title })
    tab = ann.client.open_tab("/")
    for width in [360, 390, 1280] {
      tab.resize(width, 800)
      for known in [launch, app, api] {
        tab.visit("/milestones/{known.id}")
        expect not tab.overflows_horizontally(css("html"))
        check_sentences(tab, "{title} is due in August 2027, after App in June 2027.")
      }

      tab.click("Change the promise")
      dialog = tab.bounding_box(css("dialog"))
      expect 0.0 <= dialog.x and dialog.x + dialog.width <= F64(width)
      expect not tab.overflows_horizontally(css("dialog"))
      tab.click("Cancel")
    }
  })
}

fn check_sentences(tab: BrowserTab, ending: Str) {
  sentences = css(".trouble, .list li > div > small")
  expect tab.texts(sentences).any(it => it.ends_with(ending))
  expect not tab.overflows_horizontally(sentences)
  history = tab.bounding_box(css("section:has(> .timeline)"))
  expect not tab.bounding_boxes(sentences).any(box => box.overlaps(history))
}

// ## The longest text that's allowed

test "nothing spills or is cut off where a question is shown, however long its words" {
  set_time_limit(5m)
  play(() => {
    Crowd { ann, bo, pages } = Crowd(word: each("W", "Wide "))
    var unopened = dialog_openers
    for lead in [ann, bo] {
      tab = lead.client.open_tab("/")
      for address in pages + ["/inbox", "/status"] {
        tab.visit(address)
        check_widths(tab, address)
        for opener in unopened.filter(it => tab.count(it) == 1) {
          check_dialog(tab, opener)
          unopened.retain(it => it != opener)
        }
      }

      tab.close()
    }

    expect unopened.is_empty()
    tab = bo.client.open_tab("/inbox")
    tab.click(css("button", text: "Confirm receipt"))
    expect tab.count(css("[data-kind=success]")) == 1
    check_widths(tab, "a toast")
  })
}

const dialog_openers: List<Text> = [
  css("button", text: "Change the promise"),
  css("button", text: "Withdraw"),
  css("button", text: "Rely on a promise"),
  css("[aria-label^='Stop relying on Late']"),
  css("button", text: "Agree to drop"),
  css("button", text: "Reply"),
  css("button", text: "We haven't received this"),
]

fn check_dialog(tab: BrowserTab, opener: Str) {
  tab.click(opener)
  check_widths(tab, opener)
  if tab.count(css("[role=option]")) > 0 {
    tab.press("enter")
    check_widths(tab, "the promise that was picked")
  }

  tab.press("escape")
}

// The status table scrolls by itself.
const boxes = "html, dialog, :is(h1, h2, h3, p, li, small, figure, article, [role=listbox], [role=option], [data-kind]):not(table *)"

// The widths are a phone's, and those at which the bar and then History have least room.
fn check_widths(tab: BrowserTab, place: Str) {
  for width in [360, 769, 1024, 1280] {
    tab.resize(width, 800)
    expect (place, width, tab.overflows_horizontally(css(boxes))) == (place, width, false)
  }
}

// Of Ann's promises, Bo has objected to one, is asked about one that was dropped, and disputes a
// third, for two milestones. `pages` has the addresses of the screens that show all that.
data Crowd { ann: Lead, bo: Lead, pages: List<Text> }

fn Crowd.new(word: Str) -> Crowd {
  (ann, bo, cy) = (long_lead("ann", word), long_lead("bo", word), long_lead("cy", word))
  (app, launch) = (long_promise(bo, "App", word), long_promise(cy, "Launch", word))
  (late, dropped) = (long_promise(ann, "Late", word), long_promise(ann, "Dropped", word))
  (done, _) = (long_promise(ann, "Done", word), long_promise(ann, "Spare", word))
  rely(cy, launch, app)
  for relied in [copy late, copy dropped, copy done] { rely(bo, app, relied) }

  hand_over(bo.team_id, cy.id)
  stop_relying(cy, app, dropped)
  hand_over(bo.team_id, bo.id)
  set_stage_of(ann, done, :delivered)
  remark = longest("Where", word, 300)
  bo.client.send(disputing(app, done, remark))
  ann.client.send(Server.disputes.reply(app.id, done.id, seen_now(done), Seen.of(remark), remark))
  docs = long_promise(bo, "Docs", word)
  rely(bo, docs, done)
  bo.client.send(disputing(docs, done, remark))
  set_stage_of(bo, docs, :withdrawn)
  slipped = Promise {
    ..promise_of(late.promise.title, "2027-09"),
    wording: longest("Less", word, 300),
  }

  bo.client.send(objecting(app, changed(ann, late, slipped, note: longest("Why", word, 300))))
  Crowd { ann, bo, pages: [app, launch, docs, late, done].map(it => "/milestones/{it.id}") }
}

fn longest(start: Str, word: Str, size: Int) -> Text {
  "{"{start}{word.repeat(size)}".first_bytes(size - 1)}W"
}

// A manager's bar has the most in it.
fn long_lead(name: Str, word: Str) -> Lead {
  invitee = invite_only(name, :manager, full_name: longest(name, word, 100))
  details = TeamDetails { name: longest(name, word, 40), lead_id: invitee.id }
  team_id = signed_in("admin").send(Server.teams.add(details))
  Lead { client: invitee.join(), id: invitee.id, team_id }
}

fn long_promise(lead: Lead, start: Str, word: Str) -> Known {
  promise = Promise {
    ..promise_of(longest(start, word, 60), "2027-06"),
    wording: longest(start, word, 300),
  }

  Known { id: lead.client.send(Server.milestones.add(lead.team_id, promise)), promise }
}
