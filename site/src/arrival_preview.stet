// Who is in line for an issue, and how far the copies would go. The slip has the last word.
import widgets/relative_time { RelativeTime }
import ../../src/catalog { Listing }
import ../../src/deliveries { Line }
import ./cover { Cover }
import ./wording

pub view ArrivalPreview(listing: Listing, issue: Int, copies: Int?) {
  live line = Server.deliveries.line(listing.id, issue)

  <div class="preview">
    <Cover series={listing.series} issue={issue}/>
    <div class="stack">
      <h3>"In line for {listing.series.comic_name(issue)}"</h3>
      if @line is some(line) { <Forecast line={line} copies={copies}/> }
    </div>
  </div>
}

view Forecast(line: Line, copies: Int?) {
  // This is what tells a clerk that someone has just entered the same box.
  if line.last_received is some(moment) {
    <p class="muted">
      "This issue was already entered " <RelativeTime at={moment} is_past={true}/> "."
    </p>
  }
  if line.readers.is_empty() {
    <p>"No follower needs this issue."</p>
  } else {
    <ol class="list">
      for index, reader in line.readers {
        <li>
          <div>"{index + 1}. {reader.name}"</div>
          if copies is some(count) {
            if index < count {
              <span class="badge success">"Gets one"</span>
            } else {
              <span class="badge danger">"Has to wait"</span>
            }
          }
        </li>
      }
    </ol>
  }
  if copies is some(count) {
    <p class="outcome"><b>{outcome(count - line.readers.size)}</b></p>
  }
}

fn outcome(spare: Int) -> Text {
  if spare > 0 { return "{wording.copies(spare)} left for the shelf" }
  if spare == 0 { "Just enough, with none for the shelf" } else { "{wording.copies(-spare)} short" }
}
