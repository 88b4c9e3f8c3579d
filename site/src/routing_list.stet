// Where each copy in a release goes.
import ../../src/releases { Routing }
import ./wording

pub view RoutingList(routings: [Routing]) {
  <ul class="list moves">
    for routing in routings key routing.choice.delivery_id {
      <li><b>{routing.comic}</b><span>"to {wording.folder_or_shelf(routing.to)}"</span></li>
    }
  </ul>
}
