// A reader's own folder: what's waiting for them, and what they're still missing.
import calls
import locale
import widgets/dialog
import ../../share/comics { passing_on_warning }
import ../../src/folders { Comic }
import ./cover { Cover }
import ./layout { Shop }
import ./run_list { RunList }
import ./run_strip { Legend, missing_count }
import ./wording

view FolderScreen() at "/folder" in Shop {
  live folder = await Server.folders.mine()

  <title>"My folder"</title>
  <header>
    <h1>"My folder"</h1>
    <dl class="figures">
      <div><dt>"Waiting"</dt><dd>{@folder.waiting.size}</dd></div>
      <div><dt>"Missing"</dt><dd>{@folder.runs.sum(run => missing_count(run.stretches))}</dd></div>
      <div><dt>"Following"</dt><dd>{@folder.runs.count(run => run.standing is not none)}</dd></div>
    </dl>
  </header>
  if @folder.waiting.any(comic => comic.deadline is not none) {
    <p class="alert warning">
      "The shop has sent you a last call, and may release a copy that's still here after its deadline. {passing_on_warning}"
    </p>
  }
  <section class="folder">
    <h2>"No. {@folder.reader.folder_number} · Waiting for {@folder.reader.name}"</h2>
    if @folder.waiting.is_empty() {
      <p class="pocket">
        "Nothing to pick up right now. Copies show up here as they're set aside for you."
      </p>
    } else {
      <ul class="pocket">
        for comic in @folder.waiting key comic.pulled.delivery_id { <WaitingComic comic={comic}/> }
      </ul>
    }
  </section>
  <section>
    <header>
      <h2>"My runs"</h2>
      if not @folder.runs.is_empty() { <Legend/> }
    </header>
    if @folder.runs.is_empty() {
      <div class="empty">
        <p>"You don't follow any series yet."</p>
        <a class="button primary" href="/series">"Find a series"</a>
      </div>
    }
    <RunList runs={@folder.runs}/>
  </section>
}

view WaitingComic(comic: Comic) {
  live decision = calls.deciding_on(comic.pulled)
  live is_unwanted = comic.pulled.is_unwanted
  live choice = if @is_unwanted { "I still want it" } else { "I don't want it" }

  fn mark() {
    is_sure = await dialog.confirm(
      "Mark {comic.name} as unwanted?",
      detail: "A clerk can then release it from your folder, and you can change your mind until they do. {passing_on_warning}",
      accept: "Mark it",
    )
    if is_sure { await Server.folders.mark_unwanted(@decision.seen, true) }
  }

  fn take_back() { await Server.folders.mark_unwanted(@decision.seen, false) }

  <li>
    <Cover series={comic.series} issue={comic.pulled.issue}/>
    <b>{comic.name}</b>
    <small>"Since {locale.moment_date(comic.set_aside_at)}"</small>
    if comic.deadline is some(at) { <small class="deadline">{wording.deadline(at)}</small> }
    if @is_unwanted { <span class="badge">"Unwanted"</span> }
    <button
      class="small"
      aria-label="{@choice}: {comic.name}"
      on.click={if @is_unwanted { await take_back() } else { await mark() }}
    >
      {@choice}
    </button>
  </li>
}
