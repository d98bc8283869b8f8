// Whether the screens fit. These run in Chromium, since the simulated browser has no layout.
import test_tabs { BrowserTab, css }
import server/scenarios
import ../share/promise { Promise }
import ./main { play }
import ./milestones { changed, promise_of }
import ./offers { Five, five_milestones }

with scenarios, test_tabs

test "after a slip, each milestone's screen fits, and its questions can be read to the end" {
  set_time_limit(2m)
  play(() => {
    Five { ann, api, app, launch, .. } = five_milestones()
    title = each("Billing and invoicing API for all our regions and currencies", "W".repeat(60))
    _ = changed(ann, api, Promise { ..promise_of("API", "2027-08"), title })
    tab = ann.client.open_tab("/")
    for width in [360, 390, 1280] {
      tab.resize(width, 800)
      for known in [launch, app, api] {
        tab.visit("/milestones/{known.id}")
        expect not tab.overflows_horizontally(css("html"))
        check_sentences(tab, "{title} is due in August 2027, after App in June 2027.")
      }

      tab.click("Change the promise")
      dialog = tab.bounding_box(css("dialog"))
      expect 0.0 <= dialog.x and dialog.x + dialog.width <= F64(width)
      expect not tab.overflows_horizontally(css("dialog"))
      tab.click("Cancel")
    }
  })
}

fn check_sentences(tab: BrowserTab, ending: Str) {
  sentences = css(".trouble, .list li > div > small")
  expect tab.texts(sentences).any(it => it.ends_with(ending))
  expect not tab.overflows_horizontally(sentences)
  history = tab.bounding_box(css("section:has(> .timeline)"))
  expect not tab.bounding_boxes(sentences).any(box => box.overlaps(history))
}
