// A delivery's sorting slip: whose folder each copy goes into, and how many are left for the shelf.
import icons { Icon }
import locale
import router
import widgets/dialog
import widgets/toasts
import ../../src/account { Reader }
import ../../src/deliveries { Arrival, Released, Slip, Undoing }
import ./correct_issue_dialog { CorrectIssueDialog }
import ./cover { Cover }
import ./layout { Shop }
import ./lower_count_dialog { LowerCountDialog }
import ./wording

view SlipScreen(id: Text) at "/deliveries/{id}" in Shop {
  live slip = await Server.deliveries.slip(id)
  live arrival = @slip.arrival
  live comic = @slip.series.comic_name(@arrival.issue)
  var is_lowering = false
  var is_correcting = false

  // Afterward, the form is ready for the clerk to enter it properly.
  fn undo() {
    var shown = await Server.deliveries.undoing(id)
    var advice = undo_advice(shown)
    while await dialog.confirm(
      "Undo this delivery?",
      detail: advice,
      accept: "Undo it",
      is_destructive: true,
    ) {
      // The number may have been corrected while the question was open.
      Arrival { series_id, issue, source, .. } = copy @arrival
      warned_of = shown.slip.no_longer_ordering.map(reader => reader.id)
      await Server.deliveries.undo(id, warned_of) catch e {
        if e.code != "not_warned" { fail e }
        shown = await Server.deliveries.undoing(id)
        advice = "Nothing was undone, since an order has just changed. {undo_advice(shown)}"
        continue
      }

      toasts.show("{shown.slip.series.comic_name(issue)} has been undone.")
      return router.replace("/deliveries?series={series_id}&issue={issue}&source={source.name}")
    }
  }

  <title>"Sorting {@comic}"</title>
  <div class="with-cover">
    <Cover series={@slip.series} issue={@arrival.issue}/>
    <header>
      <hgroup>
        <h1>{@comic}</h1>
        if @slip.first_issue != @arrival.issue { <p>"First entered as #{@slip.first_issue}"</p> }
        <p>
          "{count_of(@slip)} · {@arrival.source.label} · Entered by {@slip.clerk}, {locale.date_time(@slip.received_at)}"
        </p>
      </hgroup>
    </header>
    <div class="stack">
      <section class="panel stack">
        <dl class="figures">
          <div><dt>"Into folders"</dt><dd>{@slip.folders.size}</dd></div>
          <div><dt>"For the shelf"</dt><dd>{@slip.for_shelf}</dd></div>
          <div><dt>"Still in line"</dt><dd>{@slip.still_in_line.size}</dd></div>
        </dl>
        <Folders readers={@slip.folders} has_releases={not @slip.releases.is_empty()}/>
        if not @slip.releases.is_empty() { <Releases releases={@slip.releases}/> }
        if not @slip.still_in_line.is_empty() {
          <p class="alert warning">
            "The next copies go to {locale.list(@slip.still_in_line.map(reader => reader.name))}."
          </p>
        }
      </section>
      <div class="row buttons">
        <a class="button primary" href="/deliveries" autofocus>"Enter another"</a>
        <button on.click={Window.print()}><Icon name={icons.printer}/>"Print"</button>
        if @arrival.copies > 1 {
          <button on.click={@is_lowering = true}>
            <Icon name={icons.package_minus}/>"Lower the count"
          </button>
        }
        <button on.click={@is_correcting = true}>
          <Icon name={icons.pencil}/>"Correct the number"
        </button>
        if @slip.undo_refusal is some(reason) {
          <small class="muted end">{reason}</small>
        } else {
          <button class="ghost end" on.click={await undo()}>
            <Icon name={icons.undo_2}/>"Undo this delivery"
          </button>
        }
      </div>
    </div>
  </div>
  if @is_lowering {
    <LowerCountDialog delivery_id={id} count={@arrival.copies} on.close={@is_lowering = false}/>
  }
  if @is_correcting {
    <CorrectIssueDialog delivery_id={id} comic={@comic} on.close={@is_correcting = false}/>
  }
}

fn count_of(slip: Slip) -> Text {
  count = wording.copies(slip.arrival.copies)
  if slip.first_entered_as is some(first) { "{count}, first entered as {first}" } else { count }
}

view Folders(readers: [Reader], has_releases: Bool) {
  if readers.is_empty() and has_releases {
    <p>"None of its copies is in a folder now."</p>
  } else if readers.is_empty() {
    <p>"No follower needed this issue, so it goes straight to the shelf."</p>
  } else {
    <h2>
      if has_releases {
        "These folders now have a copy"
      } else {
        "Put one copy in each of these folders"
      }
    </h2>
    <ul class="folders">
      for reader in readers {
        <li><span>"No. {reader.folder_number}"</span><b>{reader.name}</b></li>
      }
    </ul>
  }
}

view Releases(releases: [Released]) {
  <h2>"Released"</h2>
  <ol class="list releases">
    for release in releases {
      <li>
        <div>
          <b>"From {wording.folder(release.from)} to {wording.folder_or_shelf(release.to)}"</b>
          <small>"By {release.clerk}, {locale.date_time(release.released_at)}"</small>
        </div>
        <a class="button small buttons" href="/releases/{release.id}">"List of moves"</a>
      </li>
    }
  </ol>
}

fn undo_advice(shown: Undoing) -> Text {
  Undoing { slip, late_starts } = shown
  var advice = List<Text>()
  if not slip.no_longer_ordering.is_empty() {
    advice.push(
      "{wording.folders(slip.no_longer_ordering)} would lose their copy for good, since they no longer order this issue. If their copy did arrive, don't undo it."
    )
  }

  advice.push(
    if slip.folders.is_empty() {
      "None of its copies went into a folder."
    } else {
      "If you've sorted its copies, take them back out of these folders: {wording.folders(slip.folders)}."
    }
  )

  if not late_starts.is_empty() { advice.push(wording.late_starts(late_starts)) }
  if slip.arrival.copies > 1 {
    advice.push("If you only entered too many, lower the count instead.")
  }

  advice.join(" ")
}
