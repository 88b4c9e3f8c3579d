// A delivery's sorting slip: whose folder each copy goes into, and how many are left for the shelf.
import icons { Icon }
import locale
import ../../src/account { Reader }
import ../../src/deliveries { Released, Slip }
import ./cover { Cover }
import ./layout { Shop }
import ./mend_dialog { MendDialog }
import ./undo_button { UndoButton }
import ./wording

view SlipScreen(id: Text) at "/deliveries/{id}" in Shop {
  live slip = await Server.deliveries.slip(id)
  live arrival = @slip.arrival
  live comic = @slip.series.comic_name(@arrival.issue)
  var is_lowering = false
  var is_correcting = false

  <title>"Sorting {@comic}"</title>
  <div class="with-cover">
    <Cover series={@slip.series} issue={@arrival.issue}/>
    <header>
      <hgroup>
        <h1>{@comic}</h1>
        if @slip.first_issue != @arrival.issue { <p>"First entered as #{@slip.first_issue}"</p> }
        <p>
          "{count_of(@slip)} · {@arrival.source.label} · Entered by {@slip.clerk}, {locale.date_time(@slip.received_at)}"
        </p>
      </hgroup>
    </header>
    <div class="stack">
      <section class="panel stack">
        <dl class="figures">
          <div><dt>"Into folders"</dt><dd>{@slip.folders.size}</dd></div>
          <div><dt>"For the shelf"</dt><dd>{@slip.for_shelf}</dd></div>
          <div><dt>"Still in line"</dt><dd>{@slip.still_in_line.size}</dd></div>
        </dl>
        <Folders readers={@slip.folders} has_releases={not @slip.releases.is_empty()}/>
        if not @slip.releases.is_empty() { <Releases releases={@slip.releases}/> }
        if not @slip.still_in_line.is_empty() {
          <p class="alert warning">
            "The next copies go to {locale.list(@slip.still_in_line.map(reader => reader.name))}."
          </p>
        }
      </section>
      <div class="row buttons">
        <a class="button primary" href="/deliveries" autofocus>"Enter another"</a>
        <button on.click={Window.print()}><Icon name={icons.printer}/>"Print"</button>
        if @arrival.copies > 1 {
          <button on.click={@is_lowering = true}>
            <Icon name={icons.package_minus}/>"Lower the count"
          </button>
        }
        <button on.click={@is_correcting = true}>
          <Icon name={icons.pencil}/>"Correct the number"
        </button>
        <UndoButton delivery_id={id} refusal={@slip.undo_refusal} arrival_now={() => @arrival}/>
      </div>
    </div>
  </div>
  if @is_lowering {
    <MendDialog mend={:copies} delivery_id={id} slip={@slip} on.close={@is_lowering = false}/>
  }
  if @is_correcting {
    <MendDialog mend={:issue} delivery_id={id} slip={@slip} on.close={@is_correcting = false}/>
  }
}

fn count_of(slip: Slip) -> Text {
  count = wording.copies(slip.arrival.copies)
  if slip.first_entered_as is some(first) { "{count}, first entered as {first}" } else { count }
}

view Folders(readers: [Reader], has_releases: Bool) {
  if readers.is_empty() and has_releases {
    <p>"None of its copies is in a folder now."</p>
  } else if readers.is_empty() {
    <p>"No follower needed this issue, so it goes straight to the shelf."</p>
  } else {
    <h2>
      if has_releases {
        "These folders now have a copy"
      } else {
        "Put one copy in each of these folders"
      }
    </h2>
    <ul class="folders">
      for reader in readers {
        <li><span>"No. {reader.folder_number}"</span><b>{reader.name}</b></li>
      }
    </ul>
  }
}

view Releases(releases: [Released]) {
  <h2>"Released"</h2>
  <ol class="list releases">
    for release in releases {
      <li>
        <div>
          <b>"From {wording.folder(release.from)} to {wording.folder_or_shelf(release.to)}"</b>
          <small>"By {release.clerk}, {locale.date_time(release.released_at)}"</small>
        </div>
        <a class="button small buttons" href="/releases/{release.id}">"List of moves"</a>
      </li>
    }
  </ol>
}
