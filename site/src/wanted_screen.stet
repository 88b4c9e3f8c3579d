// What a clerk should order: copies to fill readers' gaps, and enough of each series' next issue.
import extra/data_table { column, DataTable }
import widgets/tabs
import ../../share/comics { Source }
import ../../src/demand { Need }
import ./layout { Shop }
import ./wording

table Kind | label: Str     | if_empty: Str {
  gaps     | "Gaps to fill" | "Nobody is missing anything."
  next     | "Next issues"  | "Nobody has ordered a series' next issue yet."
}

view WantedScreen(edit show: Kind = :gaps) at "/wanted" in Shop {
  live needs = await Server.demand.needs()

  <title>"Wanted"</title>
  <header>
    <hgroup>
      <h1>"Wanted"</h1>
      <p>"What to order so that every follower gets a copy."</p>
    </hgroup>
    <dl class="figures">
      <div><dt>"Copies for gaps"</dt><dd>{total_copies(@needs.gaps)}</dd></div>
      <div><dt>"Copies of next issues"</dt><dd>{total_copies(@needs.next_issues)}</dd></div>
    </dl>
  </header>
  <div class="panel stack">
    <tabs.Tabs
      id="wanted"
      aria-label="What to order"
      items={Kind.all}
      selected={@show}
      on.select={@show = value}
    >
      view label(kind) { {kind.label} }
    </tabs.Tabs>
    <tabs.Panel id="wanted">
      <NeedsTable
        key={@show}
        kind={@show}
        needs={if @show is :gaps { @needs.gaps } else { @needs.next_issues }}
      />
    </tabs.Panel>
  </div>
}

fn total_copies(needs: [Need]) -> Int {
  needs.sum(need => need.copies * (need.last - need.first + 1))
}

view NeedsTable(kind: Kind, needs: List<Need>) {
  live columns = [
    column("title", "Comic"),
    column("publisher", "Publisher", filter: true),
    column("copies", "Needed", searchable: false),
    data_table.actions_column("Enter copies", width: 150),
  ]
  live table = data_table.table(needs, need => "{need.series_id} {need.first}", @columns)

  <DataTable table={@table} label={kind.label} empty={kind.if_empty} cell={NeedCell}/>
}

view NeedCell(need: Need, field: Text) {
  name = "{need.title} #{wording.numbers(need.first, need.last)}"

  match field {
    "title" => <div class="row">
      <a href="/series/{need.series_id}"><b>{name}</b></a>
      if need.shelved > 0 {
        <span class="badge warning">"{need.shelved} may be on the shelf"</span>
      }
    </div>
    "publisher" => "{need.publisher}"
    "copies" => if need.first == need.last { "{need.copies}" } else { "{need.copies} of each" }
    else => <EnterLink need={need} name={name}/>
  }
}

view EnterLink(need: Need, name: Str) {
  source: Source = if need.shelved > 0 { :shelf } else { :shipment }
  words = if source is :shelf { "Take from shelf" } else { "Enter copies" }

  <a
    class="button small"
    aria-label="{words}: {name}"
    href="/deliveries?series={need.series_id}&issue={need.first}&source={source.name}"
  >
    {words}
  </a>
}
