// All of a reader's runs, as they see them and as a clerk does.
import ../../src/folders { Run }
import ./cover { Cover }
import ./run_strip { MissingNumbers, RunStrip }
import ./wording

pub view RunList(runs: [Run]) {
  <ul class="runs">
    for run in runs {
      <li class="panel">
        <Cover series={run.series}/>
        <div class="stack">
          <div>
            <h3><a href="/series/{run.series_id}">{run.series.title}</a></h3>
            <p class="muted summary">{summary(run)}</p>
          </div>
          <RunStrip stretches={run.stretches}/>
          <MissingNumbers stretches={run.stretches}/>
        </div>
      </li>
    }
  </ul>
}

pub fn summary(run: Run) -> Text {
  standing = run.standing else return "Dropped"
  progress = if is_filled(run) { "Complete" } else { "{wording.ordinal(standing.place)} in line" }
  "{wording.ordered(standing.order.span)} · {progress}"
}

pub fn is_filled(run: Run) -> Bool {
  not run.stretches.any(it => it.status is :missing | :to_come)
}
