// A reader's run of one series, where they can cross off an issue that they've found elsewhere.
import icons { Icon }
import ../../src/folders { Run }
import ../../src/orders
import ./run_list { is_filled }
import ./run_strip { Legend, MissingNumbers, RunStrip }

pub view OwnRun(run: Run) {
  <section class="panel stack" tabindex="-1">
    <h2>"Your run"</h2>
    <RunStrip stretches={run.stretches}/>
    <MissingNumbers stretches={run.stretches}/>
    <Legend/>
    if not is_filled(run) { <FoundForm series_id={run.series_id}/> }
    <FoundIssues run={run}/>
  </section>
}

view FoundForm(series_id: Text) {
  <form
    on.submit={
      await Server.orders.mark_found(series_id, form)
      form.reset()
    }
  >
    <p class="muted">
      "Found an issue somewhere else? Cross it off, and our copy goes to the next reader."
    </p>
    <div class="row">
      <div>
        <input
          name="issue"
          aria-label="Issue that you found"
          placeholder="Issue number"
          inputmode="numeric"
          required
        />
      </div>
      <button>"I have this one"</button>
    </div>
  </form>
}

view FoundIssues(run: Run) {
  found = run.stretches.filter(stretch => stretch.status is :found)

  if found.is_empty() { return }

  <div class="row">
    for stretch in found {
      for issue in stretch.first..stretch.last + 1 {
        <button
          class="small ghost"
          on.click={await Server.orders.unmark_found(run.series_id, issue)}
        >
          <Icon name={icons.undo_2}/>"I still need #{issue}"
        </button>
      }
    }
  </div>
}
