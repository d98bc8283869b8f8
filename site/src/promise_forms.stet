// The forms in which a lead makes a promise, and changes one.
import editing { Draft }
import locale
import router
import time { YearMonth }
import widgets/dialog
import ../../share/promise { Promise, month_text }
import ../../src/cards { Card }
import ../../src/milestones
import ../../src/teams { Team }
import ./layout { Field }
import ./months { local_month, month_choices }

// `teams` are those that the person leads.
pub view NewMilestoneDialog(teams: List<Team>, on.close) {
  var draft = Draft<Promise>.blank()

  <dialog.Dialog class="roomy" aria-label="Promise a milestone" on.close={on.close()}>
    <h2>"Promise a milestone"</h2>
    <form
      edits={edit @draft}
      key={1}
      on.submit={
        id = await Server.milestones.add(form)
        router.push("/milestones/{id}")
      }
    >
      <label>
        "Team"
        <select name="team_id">
          for team in teams { <option value={team.id}>{team.details.name}</option> }
        </select>
      </label>
      <PromiseFields promise={edit @draft}/>
      <footer>
        <button type="button" on.click={on.close()}>"Cancel"</button>
        <button class="primary">"Add to the roadmap"</button>
      </footer>
    </form>
  </dialog.Dialog>
}

pub view ReviseDialog(card: Card, further_along: List<Card>, on.close) {
  var draft = Draft.of(card.promise)

  <dialog.Dialog class="roomy" aria-label="Change your promise" on.close={on.close()}>
    <h2>"Change your promise"</h2>
    <form
      edits={edit @draft}
      key={card.id}
      on.submit={
        await Server.milestones.revise(card.id, form)
        on.close()
      }
    >
      if not further_along.is_empty() { <p class="alert warning">{impact(further_along)}</p> }
      <PromiseFields promise={edit @draft} saved_month={card.promise.month}/>
      <Field label="Why it's changing (optional)" name="note" autocomplete="off"/>
      <footer>
        <button type="button" on.click={on.close()}>"Cancel"</button>
        <button class="primary">"Save the change"</button>
      </footer>
    </form>
  </dialog.Dialog>
}

const max_titles_named = 6

fn impact(further_along: [Card]) -> Text {
  var titles = further_along.map(card => Text(card.promise.title))
  if titles.size > max_titles_named {
    titles.truncate(max_titles_named)
    titles.push("{further_along.size - max_titles_named} more")
  }

  count = further_along.size.with_noun("milestone", "milestones")
  "A change puts {count} in question: {locale.list(titles)}."
}

view PromiseFields(edit promise: Draft<Promise>, saved_month: YearMonth? = none) {
  var this_month = local_month()

  <Field label="Title" value={edit @promise.title} required autofocus autocomplete="off"/>
  <div>
    <label>
      "What will be delivered"
      <textarea
        value={edit @promise.wording}
        placeholder="One sentence that another team could plan on"
        required
      ></textarea>
    </label>
  </div>
  <div>
    <label>
      "Month"
      <select value={edit @promise.month} required>
        <option value="">"Choose a month"</option>
        for month in month_choices(@this_month, saved_month) key month {
          <option value="{month}">{month_text(month)}</option>
        }
      </select>
    </label>
  </div>
}
