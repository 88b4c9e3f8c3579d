// One reader's folder, as a clerk sees it.
import calls
import locale
import ../../src/counter
import ../../src/folders { Comic }
import ../../src/last_calls
import ../../src/releases
import ./cover { Cover }
import ./last_call_panel { LastCallPanel }
import ./layout { Shop }
import ./release_panel { ReleasePanel }
import ./run_list { RunList }
import ./run_strip { Legend }
import ./wording

view PickupScreen(reader_id: Text) at "/counter/{reader_id}" in Shop {
  live folder = await Server.counter.open(reader_id)
  live last_visit = await Server.counter.last_visit(reader_id)
  live due = await Server.last_calls.due(reader_id)
  live candidates = await Server.releases.candidates(reader_id)

  <title>"{@folder.reader.name}'s folder"</title>
  <header>
    <hgroup>
      <h1>{@folder.reader.name}</h1>
      <p>"Folder no. {@folder.reader.folder_number}"</p>
    </hgroup>
    <a class="button" href="/counter">"All folders"</a>
  </header>
  <div class="columns">
    <div class="stack panels">
      <Waiting comics={@folder.waiting}/>
      <ReleasePanel reader={@folder.reader} candidates={@candidates}/>
      <LastCallPanel reader={@folder.reader} due={@due}/>
    </div>
    if not @last_visit.is_empty() {
      <div class="stack">
        <h2>"Latest pickups"</h2>
        <ul class="list picked-up">
          for comic in @last_visit key comic.pulled.delivery_id { <PickedUpRow comic={comic}/> }
        </ul>
      </div>
    }
  </div>
  if not @folder.runs.is_empty() {
    <section>
      <header><h2>"Their runs"</h2><Legend/></header>
      <RunList runs={@folder.runs}/>
    </section>
  }
}

// Readers usually take everything, so each copy starts out ticked, unless it's unwanted.
view Waiting(comics: [Comic]) {
  var clerks_ticks = Map<Text, Bool>()  // by delivery
  live decision = calls.deciding_on(comics.map(comic => comic.pulled))
  live ticked = comics
    .filter(
      comic => @clerks_ticks.get(comic.pulled.delivery_id) else (not comic.pulled.is_unwanted)
    )
    .map(comic => comic.pulled.delivery_id)

  <div class="panel stack" tabindex="-1">
    <h2>"In the folder"</h2>
    if comics.is_empty() {
      <p class="empty">"This folder is empty."</p>
    } else {
      <ul class="list to-collect">
        for comic in comics key comic.pulled.delivery_id {
          id = comic.pulled.delivery_id
          <li>
            <label class="line">
              <input
                type="checkbox"
                aria-label="Take {comic.name}"
                checked={@ticked.has(id)}
                on.change={@clerks_ticks[id] = checked}
              />
              <ComicLine comic={comic} note="Set aside {locale.moment_date(comic.set_aside_at)}"/>
            </label>
            if comic.pulled.is_unwanted { <span class="badge">"Unwanted"</span> }
          </li>
        }
      </ul>
      <button
        class="primary"
        disabled={@ticked.is_empty()}
        on.click={await Server.counter.pick_up(@decision.seen, @ticked)}
      >
        "Mark {wording.copies(@ticked.size)} as picked up"
      </button>
    }
  </div>
}

view PickedUpRow(comic: Comic) {
  live decision = calls.deciding_on(comic.pulled)

  at = comic.pulled.picked_up_at else return

  <li>
    <div class="line"><ComicLine comic={comic} note={locale.date_time(at)}/></div>
    <button
      class="small ghost"
      aria-label="Put back {comic.name}"
      on.click={await Server.counter.put_back(@decision.seen)}
    >
      "Put back"
    </button>
  </li>
}

view ComicLine(comic: Comic, note: Str) {
  <div class="thumbnail"><Cover series={comic.series}/></div>
  <div class="words">
    <b>{comic.name}</b>
    <small class="muted">{note}</small>
    if comic.deadline is some(at) {
      <small class="deadline">{wording.deadline(at)}</small>
    }
    if comic.is_mail_unsent { <span class="badge warning">{wording.unsent_mail}</span> }
  </div>
}
