// Every series that the shop carries.
import ../../src/catalog
import ./layout { Layout }

view CatalogScreen() at "/" in Layout {
  live listings = await Server.catalog.list()

  <header>
    <h1>"Series"</h1>
    <button on.click={Server.sign_out("/")}>"Sign out"</button>
  </header>
  <ul class="list">
    for listing in @listings { <li>{listing.series.title}</li> }
  </ul>
}
