// Every series that the shop carries, as a rack of covers.
import icons { Icon }
import text_search
import ../../src/account
import ../../src/catalog { Listing }
import ./cover { Cover }
import ./layout { Shop }
import ./series_forms { NewSeriesDialog }

view CatalogScreen(edit search: Text = "") at "/series" in Shop {
  live me = await Server.account.me()
  live listings = await Server.catalog.list()
  live found = @listings.filter(it => {
    text_search.contains("{it.series.title} {it.series.publisher}", @search.trim())
  })

  var is_adding = false

  <title>"Series"</title>
  <header>
    <hgroup>
      <h1>"Series"</h1>
      <p>"Follow one, and each issue is set aside for you."</p>
    </hgroup>
    <div class="row">
      <input
        type="search"
        aria-label="Search"
        placeholder="Title or publisher"
        value={edit @search}
      />
      if @me.is_clerk {
        <button class="primary" on.click={@is_adding = true}>
          <Icon name={icons.plus}/>"Add a series"
        </button>
      }
    </div>
  </header>
  if @listings.is_empty() {
    <p class="empty">"The shop hasn't listed any series yet."</p>
  } else if @found.is_empty() {
    <p class="empty">"No series matches “{@search}”."</p>
  }
  <ul class="rack">
    for listing in @found { <RackItem listing={listing}/> }
  </ul>
  if @is_adding { <NewSeriesDialog on.close={@is_adding = false}/> }
}

view RackItem(listing: Listing) {
  <li>
    <a href="/series/{listing.id}">
      <Cover series={listing.series}/>
      <b>{listing.series.title}</b>
    </a>
    <small class="muted">{listing.series.publisher}</small>
  </li>
}
