// The list that a clerk moves released copies by.
import icons { Icon }
import locale
import ../../src/releases
import ./layout { Shop }
import ./routing_list { RoutingList }
import ./wording

view ReleaseScreen(id: Text) at "/releases/{id}" in Shop {
  live receipt = await Server.releases.receipt(id)
  live heading = "Released from {wording.folder(@receipt.from)}"

  <title>{@heading}</title>
  <header>
    <hgroup>
      <h1>{@heading}</h1>
      <p>"By {@receipt.clerk}, {locale.date_time(@receipt.released_at)}"</p>
    </hgroup>
  </header>
  <div class="panel stack">
    <h2>
      "Move {wording.copies(@receipt.routings.size)} out of folder no. {@receipt.from.folder_number}"
    </h2>
    <RoutingList routings={@receipt.routings}/>
  </div>
  <div class="row buttons">
    <button class="primary" on.click={Window.print()}><Icon name={icons.printer}/>"Print"</button>
    <a class="button" href="/counter/{@receipt.from.id}">"Back to the folder"</a>
  </div>
}
