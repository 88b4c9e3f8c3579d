// Where a reader follows a series, changes their order or drops it.
import calls
import editing { Draft }
import locale
import widgets/dialog
import ../../share/comics { IssueNumber }
import ../../src/folders { Run }
import ../../src/orders { OwnOrder, Standing }
import ./layout { Field }
import ./run_list { is_filled, summary }

pub view OrderPanel(run: Run, next_issue: IssueNumber?) {
  <section class="panel stack">
    if run.standing is some(standing) {
      <CurrentOrder run={run} standing={standing}/>
    } else {
      <FollowForm series_id={run.series_id} next_issue={next_issue}/>
    }
  </section>
}

view FollowForm(series_id: Text, next_issue: IssueNumber?) {
  // This stays put, so that a delivery can't move the order's start while it's being filled in.
  var first = next_issue

  // allow(unchecked-edit): It adds an order, and only suggests the first issue.
  <form on.submit={await Server.orders.follow(series_id, form)}>
    <h2>"Start a standing order"</h2>
    <div class="fields">
      <Field label="From issue" name="first" inputmode="numeric" value={@first} required/>
      <Field
        label="Last issue, if any"
        name="last"
        inputmode="numeric"
        placeholder="Keep them coming"
      />
    </div>
    <p class="muted">"You can start from a back issue. We'll fill the gaps as copies come in."</p>
    <button class="primary">"Follow"</button>
  </form>
}

view CurrentOrder(run: Run, standing: Standing) {
  live decision = calls.deciding_on(standing.order)
  var is_editing = false

  fn drop() {
    is_sure = await dialog.confirm(
      "Drop {run.series.title}?",
      detail: "You keep the copies that are already set aside. If you follow it again, you start at the back of the line.",
      accept: "Drop it",
      is_destructive: true,
    )
    if is_sure { await Server.orders.drop(@decision.seen) }
  }

  <h2>"Your standing order"</h2>
  if @is_editing {
    <OrderEditor order={standing.order} on.close={@is_editing = false}/>
  } else {
    <div>
      <p class="summary"><b>{summary(run)}</b></p>
      <p class="muted standing">
        "Following since {locale.moment_date(standing.order.since)}. {prospects(run, standing.place)}"
      </p>
    </div>
    <div class="row">
      <button on.click={@is_editing = true}>"Change issues"</button>
      <button class="ghost" on.click={await drop()}>"Drop this series"</button>
    </div>
  }
}

fn prospects(run: Run, place: Int) -> Text {
  if is_filled(run) {
    but = if run.stretches.any(it => it.status is :passed_on) {
      ", apart from any passed on"
    } else {
      ""
    }

    return "You have every issue that you ordered{but}."
  }

  if place == 1 { return "You get the first copy of any issue that you need." }
  "Any delivery of {place} or more copies has one for you, if you need it."
}

view OrderEditor(order: OwnOrder, on.close) {
  var draft = Draft.of(order.span)

  <form
    edits={edit @draft}
    key={order.series_id}
    on.submit={
      await Server.orders.change(order.series_id, form)
      on.close()
    }
  >
    <div class="fields">
      <Field label="From issue" value={edit @draft.first} inputmode="numeric" required autofocus/>
      <Field
        label="Last issue, if any"
        value={edit @draft.last}
        inputmode="numeric"
        placeholder="Keep them coming"
      />
    </div>
    <p class="muted">"You keep your place in line."</p>
    <div class="row">
      <button class="primary">"Save my order"</button>
      <button type="button" on.click={on.close()}>"Cancel"</button>
    </div>
  </form>
}
