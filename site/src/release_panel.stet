// Where a clerk picks the copies to release from a folder, and sees where each will go.
import locale
import router
import widgets/dialog { AlertDialog }
import ../../src/account { Reader }
import ../../src/releases { Candidate, Preview, Routing }
import ../../src/state { Move }
import ./routing_list { RoutingList }
import ./wording

// A release is final, so nothing starts out ticked.
pub view ReleasePanel(reader: Reader, candidates: [Candidate]) {
  var ticks = Map<Text, Bool>()  // by delivery
  var question: Preview? = none
  var refusal: Text? = none
  live picked = candidates.map(it => it.choice).filter(it => @ticks.get(it.delivery_id) == true)

  fn ask() {
    @refusal = none
    @question = await Server.releases.preview(reader.id, @picked) catch e {
      @refusal = e.message
      return
    }
  }

  fn release(shown: [Routing]) {
    moves = shown.map(it => Move { choice: it.choice, to: it.to?.id })
    id = await Server.releases.confirm(reader.id, moves) catch e {
      (@question, @refusal) = (none, e.message)
      return
    }

    router.push("/releases/{id}")
  }

  if not candidates.is_empty() {
    <section class="panel stack">
      <h2>"Can be released"</h2>
      <ul class="list to-release">
        for candidate in candidates key candidate.choice.delivery_id {
          <CandidateRow
            candidate={candidate}
            is_ticked={@ticks.get(candidate.choice.delivery_id) == true}
            on.tick={@ticks[candidate.choice.delivery_id] = value}
          />
        }
      </ul>
      <div class="row">
        <button disabled={@picked.is_empty()} on.click={await ask()}>
          "Release {wording.copies(@picked.size)}…"
        </button>
        if @picked.size < candidates.size {
          <button
            class="ghost"
            on.click={@ticks = Map.of(candidates, it => (copy it.choice.delivery_id, true))}
          >
            "Tick all"
          </button>
        }
      </div>
    </section>
  }

  // This stays even if nothing is left to release, which may be the very reason.
  if @refusal is some(reason) { <p class="alert danger" role="alert">{reason}</p> }
  if @question is some(shown) {
    <AlertDialog aria-label="Releasing copies" on.close={@question = none}>
      <div class="stack">
        <h2>"Release {wording.copies(shown.routings.size)} from {reader.name}'s folder?"</h2>
        <p>
          "A release is final. It can't be undone, and {reader.name} is never given these issues again."
        </p>
        if not shown.unmailed.is_empty() {
          <p class="alert warning">
            "{wording.unsent_mail} for {locale.list(shown.unmailed)}, so {reader.name} may not know of the deadline."
          </p>
        }
        <RoutingList routings={shown.routings}/>
      </div>
      <footer>
        <button autofocus on.click={@question = none}>"Cancel"</button>
        <button class="danger" on.click={await release(shown.routings)}>"Release for good"</button>
      </footer>
    </AlertDialog>
  }
}

view CandidateRow(candidate: Candidate, is_ticked: Bool, on.tick: Bool) {
  <li>
    <label>
      <input
        type="checkbox"
        aria-label="Release {candidate.comic}"
        checked={is_ticked}
        on.change={on.tick(checked)}
      />
      <span>
        <b>{candidate.comic}</b>
        <small class="muted">{candidate.ground.label}</small>
        if candidate.is_mail_unsent { <span class="badge warning">{wording.unsent_mail}</span> }
      </span>
    </label>
  </li>
}
