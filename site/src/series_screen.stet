// One series.
import calls
import router
import widgets/dialog
import ../../src/account
import ../../src/catalog { Listing }
import ./cover { Cover }
import ./layout { Shop }
import ./series_forms { EditSeriesDialog }

view SeriesScreen(id: Text) at "/series/{id}" in Shop {
  live me = await Server.account.me()
  live listing = await Server.catalog.one(id)
  live series = @listing.series

  <title>{@series.title}</title>
  <div class="with-cover">
    <Cover series={@series}/>
    <header>
      <hgroup>
        <h1>{@series.title}</h1>
        <p>{@series.publisher}</p>
      </hgroup>
      if @me.is_clerk { <ClerkButtons listing={@listing}/> }
    </header>
    <div class="stack">
      if not @series.blurb.is_blank() { <p>{@series.blurb}</p> }
    </div>
  </div>
}

view ClerkButtons(listing: Listing) {
  live decision = calls.deciding_on(listing)
  var is_editing = false

  fn remove() {
    question = "Remove {listing.series.title} from the catalog?"
    if await dialog.confirm(question, accept: "Remove it", is_destructive: true) {
      await Server.catalog.remove(@decision.seen)
      router.push("/series")
    }
  }

  <div class="row">
    <button class="small" on.click={@is_editing = true}>"Edit"</button>
    <button class="small ghost" on.click={await remove()}>"Remove"</button>
  </div>
  if @is_editing {
    <EditSeriesDialog listing={listing} on.close={@is_editing = false}/>
  }
}
