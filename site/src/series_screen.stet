// One series, with the reader's own order and run.
import calls
import router
import widgets/dialog
import ../../src/account
import ../../src/catalog { Entry, Listing }
import ../../src/folders { Run }
import ./cover { Cover }
import ./followers_panel { FollowersPanel }
import ./layout { Shop }
import ./order_panel { OrderPanel }
import ./own_run { OwnRun }
import ./series_forms { EditSeriesDialog }

view SeriesScreen(id: Text) at "/series/{id}" in Shop {
  live me = await Server.account.me()
  live entry = await Server.catalog.one(id)
  live run = await Server.folders.my_run(id)
  live series = @entry.listing.series

  <title>{@series.title}</title>
  <div class="with-cover">
    <Cover series={@series}/>
    <header>
      <hgroup>
        <h1>{@series.title}</h1>
        <p>{byline(@entry)}</p>
      </hgroup>
      if @me.is_clerk {
        <ClerkButtons listing={@entry.listing} may_remove={@entry.may_remove}/>
      }
    </header>
    <div class="stack">
      if not @series.blurb.is_blank() { <p>{@series.blurb}</p> }
      if @me.is_clerk { <FollowersPanel series_id={id}/> }
      <OrderPanel run={@run} next_issue={@entry.next_issue}/>
      if not @run.stretches.is_empty() { <OwnRun run={@run}/> }
    </div>
  </div>
}

fn byline(entry: Entry) -> Text {
  publisher = entry.listing.series.publisher
  progress = if entry.latest_issue is some(issue) { "Up to #{issue}" } else { "No issues in yet" }
  if publisher.is_blank() { progress } else { "{publisher} · {progress}" }
}

view ClerkButtons(listing: Listing, may_remove: Bool) {
  live decision = calls.deciding_on(listing)
  var is_editing = false

  fn remove() {
    question = "Remove {listing.series.title} from the catalog?"
    if await dialog.confirm(question, accept: "Remove it", is_destructive: true) {
      await Server.catalog.remove(@decision.seen)
      router.push("/series")
    }
  }

  <div class="row">
    <a class="button" href="/deliveries?series={listing.id}">"Enter copies"</a>
    <button on.click={@is_editing = true}>"Edit"</button>
    if may_remove {
      <button class="ghost" on.click={await remove()}>"Remove"</button>
    }
  </div>
  if @is_editing {
    <EditSeriesDialog listing={listing} on.close={@is_editing = false}/>
  }
}
