// Small roadmaps for a scene to start from.
import server/scenarios { wait }
import ../account { signed_in }
import ./actions { Known, disputing, promised, rely, set_stage_of }
import ./calendar { end_of_april, wait_until }
import ./leads { Lead, lead_of }

// Cy's launch in June relies on Bo's app in May, which relies on Ann's API in April.
pub data Chain { ann: Lead, bo: Lead, cy: Lead, api: Known, app: Known, launch: Known }

pub fn firm_chain(app_month: Str = "2027-05", launch_month: Str = "2027-06") -> Chain {
  (ann, bo, cy) = (lead_of("Platform", "ann"), lead_of("Mobile", "bo"), lead_of("Growth", "cy"))
  api = promised(ann, "API", "2027-04")
  app = promised(bo, "App", app_month)
  launch = promised(cy, "Launch", launch_month)
  rely(bo, app, api)
  rely(cy, launch, app)
  Chain { ann, bo, cy, api, app, launch }
}

// The API is due in April, the app in June and the launch in July.
pub fn summer_chain() -> Chain { firm_chain(app_month: "2027-06", launch_month: "2027-07") }

// A session doesn't last for months.
pub fn signed_in_again(take chain: Chain) -> Chain {
  (chain.ann.client, chain.bo.client) = (signed_in("ann"), signed_in("bo"))
  chain.cy.client = signed_in("cy")
  chain
}

pub fn chain_on_may_3() -> Chain {
  chain = summer_chain()
  wait_until(end_of_april + 48h)
  signed_in_again(chain)
}

// Ann has delivered the API, and Bo has disputed that.
pub fn disputed_chain() -> Chain {
  chain = summer_chain()
  set_stage_of(chain.ann, chain.api, :delivered)
  chain.bo.client.send(disputing(chain.app, chain.api))
  wait(1m)
  chain
}

pub data Five {
  ann: Lead,
  bo: Lead,
  cy: Lead,
  api: Known,
  auth: Known,
  app: Known,
  docs: Known,
  launch: Known,
}

// Ann's API and Auth are due in April, Bo's App and Docs in June, and Cy's Launch in July. App
// relies on API and Auth, Docs on API, and Launch on App.
pub fn five_milestones() -> Five { with_auth_and_docs(summer_chain()) }

pub fn with_auth_and_docs(chain: Chain) -> Five {
  Chain { ann, bo, cy, api, app, launch } = chain
  (auth, docs) = (promised(ann, "Auth", "2027-04"), promised(bo, "Docs", "2027-06"))
  rely(bo, app, auth)
  rely(bo, docs, api)
  Five { ann, bo, cy, api, auth, app, docs, launch }
}
