// A series' followers in the order that they're served, for a clerk.
import locale
import ../../src/demand { Follower }
import ./run_strip { Legend, RunStrip }
import ./wording

pub view FollowersPanel(series_id: Text) {
  live followers = Server.demand.followers(series_id)

  line = @followers else return

  <section class="panel stack">
    <h2>"Followers, longest-standing first"</h2>
    if line.is_empty() {
      <p class="muted">"Nobody follows this series yet."</p>
    } else {
      <ol class="list followers">
        for index, follower in line key follower.reader.id {
          <FollowerRow follower={follower} place={index + 1}/>
        }
      </ol>
      <Legend/>
    }
  </section>
}

view FollowerRow(follower: Follower, place: Int) {
  <li>
    <div>
      <b>"{place}. " <a href="/counter/{follower.reader.id}">{follower.reader.name}</a></b>
      <small>"{wording.ordered(follower.span)} · Since {locale.moment_date(follower.since)}"</small>
    </div>
    <RunStrip stretches={follower.stretches}/>
  </li>
}
