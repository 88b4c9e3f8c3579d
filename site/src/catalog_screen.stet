// Every series that the shop carries, as a rack of covers.
import icons { Icon }
import text_search
import ../../share/comics { Series }
import ../../src/account
import ../../src/catalog { Entry }
import ./cover { Cover }
import ./layout { Shop }
import ./series_forms { NewSeriesDialog }

view CatalogScreen(edit search: Text = "") at "/series" in Shop {
  live me = await Server.account.me()
  live entries = await Server.catalog.list()
  live found = @entries.filter(entry => matches(entry.listing.series, @search))
  var is_adding = false

  <title>"Series"</title>
  <header>
    <hgroup>
      <h1>"Series"</h1>
      <p>"Follow one, and each issue is set aside for you."</p>
    </hgroup>
    <div class="row">
      <input
        type="search"
        aria-label="Search"
        placeholder="Title or publisher"
        value={edit @search}
      />
      if @me.is_clerk {
        <button class="primary" on.click={@is_adding = true}>
          <Icon name={icons.plus}/>"Add a series"
        </button>
      }
    </div>
  </header>
  if @entries.is_empty() {
    <p class="empty">"The shop hasn't listed any series yet."</p>
  } else if @found.is_empty() {
    <p class="empty">"No series matches “{@search}”."</p>
  }
  <ul class="rack">
    for entry in @found key entry.listing.id { <RackItem entry={entry}/> }
  </ul>
  if @is_adding { <NewSeriesDialog on.close={@is_adding = false}/> }
}

fn matches(series: Series, search: Str) -> Bool {
  text_search.contains("{series.title} {series.publisher}", search.trim())
}

view RackItem(entry: Entry) {
  live series = entry.listing.series

  <li>
    <a href="/series/{entry.listing.id}">
      <Cover series={@series} issue={entry.latest_issue}/>
      <b>{@series.title}</b>
    </a>
    <small class="muted">{@series.publisher}</small>
    if entry.is_followed { <span class="badge success">"Following"</span> }
  </li>
}
