// A company's roadmap in the middle of a busy month, for the page's tests and for screenshots.
import calls { Seen }
import ../../share/promise { Promise, Sentence, Title }
import ../milestones
import ./actions { Known, accepting, changed, moved, promise_of, rely }
import ./leads { Lead, lead_of }

pub data Company {
  priya: Lead,
  marco: Lead,
  yuki: Lead,
  dana: Lead,
  api: Known,
  app: Known,
  launch: Known,
}

// Priya has changed the billing API, and neither Marco nor Yuki has answered. Dana has accepted
// that the revenue dashboard will come after the pricing review that needs it.
pub fn company() -> Company {
  (priya, marco) = (lead_of("Platform", "Priya"), lead_of("Payments", "Marco"))
  (yuki, omar, dana) =
    (lead_of("Mobile", "Yuki"), lead_of("Data", "Omar"), lead_of("Growth", "Dana"))

  sign_on = plan(priya, "Single sign-on", "2027-03", "Customers sign in with Google or SAML.")
  api = plan(
    priya,
    "Billing API v2",
    "2027-04",
    "Subscriptions, refunds and invoices are live in all regions.",
  )
  region = plan(priya, "EU data region", "2027-06", "European customers' data stays in Frankfurt.")
  checkout = plan(
    marco,
    "Self-serve checkout",
    "2027-05",
    "Anyone can buy a plan by card, without talking to sales.",
  )
  tax = plan(marco, "VAT invoices", "2027-08", "Invoices meet the rules of every EU country.")
  offline = plan(yuki, "Offline mode", "2027-04", "The app works on a plane, and syncs afterward.")
  app = plan(
    yuki,
    "In-app upgrades",
    "2027-06",
    "People upgrade and get refunds inside the iOS and Android apps.",
  )
  events = plan(
    omar,
    "Event pipeline",
    "2027-03",
    "Product events reach the warehouse within five minutes.",
  )
  revenue = plan(omar, "Revenue dashboard", "2027-04", "Revenue and churn by plan, updated daily.")
  pricing =
    plan(dana, "Pricing review", "2027-04", "The new plans and prices are agreed with finance.")
  launch = plan(dana, "Summer launch", "2027-08", "The new plans are announced to every customer.")

  rely(priya, api, sign_on)
  rely(marco, checkout, api)
  rely(marco, tax, region)
  rely(yuki, app, api)
  rely(yuki, offline, sign_on)
  rely(omar, revenue, events)
  rely(dana, pricing, revenue)
  for relied in [checkout, copy app, copy pricing] { rely(dana, launch, relied) }

  omar.client.send(Server.milestones.set_stage(events.id, Seen.of(events.id), :delivered))
  dana.client.send(accepting(pricing, moved(omar, revenue, "2027-05")))
  smaller = Promise {
    ..promise_of("Billing API v2", "2027-05"),
    wording: "Subscriptions and invoices are live in the US.",
  }

  new_api = changed(priya, api, smaller, note: "The card processor's audit has taken our April.")
  Company { priya, marco, yuki, dana, api: new_api, app, launch }
}

fn plan(lead: Lead, title: Title, month: Str, wording: Sentence) -> Known {
  promise = Promise { ..promise_of(title, month), wording }
  Known { id: lead.client.send(Server.milestones.add(lead.team_id, promise)), promise }
}
