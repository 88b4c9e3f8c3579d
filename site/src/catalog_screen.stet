// Every series that the shop carries.
import ../../src/catalog
import ./layout { Shop }

view CatalogScreen() at "/" in Shop {
  live listings = await Server.catalog.list()

  <header>
    <h1>"Series"</h1>
  </header>
  <ul class="list">
    for listing in @listings { <li>{listing.series.title}</li> }
  </ul>
}
