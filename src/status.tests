import test_tabs { BrowserTab, css }
import server/scenarios { becomes_true, wait }
import ./account { signed_in }
import ./helpers/actions { objecting, promised, rely, reworded }
import ./helpers/company { company }
import ./helpers/leads { Lead, hand_over }
import ./helpers/samples { Chain, firm_chain }
import ./main { play }
import ./people { invite_only, invited }

with scenarios, test_tabs

test "a manager sees what's firm, and whose answer each of the rest is waiting for" {
  play(() => {
    _ = company()
    tab = invited("meg", :manager).0.open_tab("/status")
    expect tab.texts(css(".stats dd")) == ["6", "4", "3", "0"]
    expect tab.count(css("tbody tr")) == 10

    tab.type("Search", "shaky")
    expect tab.texts(css("tbody a"))
      == ["Pricing review", "Self-serve checkout", "In-app upgrades", "Summer launch"]
    expect tab.texts(css("tbody td:nth-child(3)"))
      == ["April 2027", "May 2027", "June 2027", "August 2027"]
    expect tab.texts(css("tbody td:nth-child(5)")) == ["Dana", "Marco", "Yuki", "Dana, Marco, Yuki"]
  })
}

test "whoever holds up the most comes first, with how long they've been asked" {
  play(() => {
    staff = company()
    rely(staff.yuki, promised(staff.yuki, "Widgets", "2027-09"), staff.app)
    wait(24h * 30)
    signed_in("Yuki").send(objecting(staff.app, staff.api))
    wait(24h * 3)

    tab = signed_in("admin").open_tab("/status")
    expect tab.texts(css(".stats dd")) == ["3", "8", "4", "1"]
    expect tab.texts(css(".leads h3")) == ["Priya", "Dana", "Marco"]
    expect tab.texts(css(".leads .badge"))
      == ["7 milestones waiting", "2 milestones waiting", "2 milestones waiting"]
    expect tab.texts(css(".leads time"))
      == ["3 days ago", "1 day ago", "1 month ago", "1 month ago"]
    expect tab.texts(css(".leads p"))[0].ends_with("Yuki has objected.")
    expect tab.texts(css(".leads p"))[1]
      == "Single sign-on is overdue. It was promised for March 2027."
    expect tab.is_visible("March 2027, overdue")
  })
}

test "an empty roadmap has nobody to wait for" {
  play(() => {
    tab = signed_in("admin").open_tab("/status")
    expect tab.texts(css(".stats dd")) == ["0", "0", "0", "0"]
    expect tab.is_visible("Nobody owes an answer.") and tab.is_visible("Nothing is planned.")
  })
}

test "a manager is told when the roadmap is waiting for someone who has left" {
  play(() => {
    (staff, admin) = (company(), signed_in("admin"))
    admin.send(Server.people.set_disabled(staff.marco.id, true))
    tab = admin.open_tab("/status")
    expect tab.has_text(css(".leads article", showing: "Marco"), "Their account is disabled.")
    tab.click("Their team needs a new lead.")
    expect tab.has_text(css(".teams li", showing: "Needs a new lead"), "Payments")
  })
}

test "Status and Teams say that a lead hasn't joined, until they have" {
  play(() => {
    (Chain { ann, bo, api, .. }, dee) = (firm_chain(), invite_only("dee"))
    hand_over(bo.team_id, dee.id)
    _ = reworded(ann, api)
    (status_tab, teams_tab) = (ann.client.open_tab("/status"), ann.client.open_tab("/teams"))
    expect status_tab.texts(css("tbody td:nth-child(5)")) == ["", "dee", "dee"]
    expect status_tab.has_text(css(".leads article", showing: "dee"), "They haven't joined yet.")
    expect teams_tab.has_text(css(".teams li", showing: "Lead hasn't joined yet"), "Mobile")

    inbox_tab = dee.join().open_tab("/inbox")
    expect inbox_tab.texts(css("#to-answer h3")) == ["App relies on API"]
    for tab in [status_tab, teams_tab] {
      expect becomes_true(15s, () => not tab.screen().contains("joined"))
    }
  })
}

test "searching for a month finds what's due then" {
  play(() => {
    _ = company()
    tab = signed_in("admin").open_tab("/status")
    tab.type("Search", "August")
    expect tab.texts(css("tbody a")) == ["VAT invoices", "Summer launch"]
  })
}

test "searching for any word in the table finds just the rows that show it" {
  set_time_limit(5m)
  play(() => {
    _ = company()
    wait(24h * 40)
    tab = signed_in("admin").open_tab("/status")
    rows = row_texts(tab)
    expect rows.size == 10
    words = rows.flat_map(row => row.replace(",", "").words().map(word => Text(word)))
    for word in Set.of(words + ["31"]) {
      tab.type("Search", word)
      expect (word, row_texts(tab)) == (word, rows.filter(row => row.contains(word)))
    }
  })
}

fn row_texts(tab: BrowserTab) -> List<Text> {
  tab.texts(css("tbody tr:has(a)")).map(row => row.lower_ascii())
}
