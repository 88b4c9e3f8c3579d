// Every folder in the shop, for the clerk at the counter.
import avatar { Avatar }
import extra/data_table { column, DataTable }
import widgets/relative_time { RelativeTime }
import ../../src/counter { FolderSummary }
import ./layout { Shop }

view CounterScreen() at "/counter" in Shop {
  live folders = await Server.counter.list()
  live table = data_table.table(@folders, it => it.reader_id, columns(), default_sort: "name")

  <title>"Counter"</title>
  <header>
    <hgroup>
      <h1>"Counter"</h1>
      <p>"Open a reader's folder to hand over their comics."</p>
    </hgroup>
    <dl class="figures">
      <div><dt>"Copies waiting"</dt><dd>{@folders.sum(it => it.waiting)}</dd></div>
      <div><dt>"Folders to collect"</dt><dd>{@folders.count(it => it.waiting > 0)}</dd></div>
    </dl>
  </header>
  <div class="panel"><DataTable table={@table} label="Folders" cell={FolderCell}/></div>
}

fn columns() -> List<data_table.Column> {
  [
    column("name", "Reader"),
    column("number", "Folder"),
    column("waiting", "Waiting", searchable: false),
    column("releasable", "Can be released", searchable: false),
    column("due_last_call", "Due a last call", searchable: false),
    column(
      "waiting_since",
      "Oldest set aside",
      numeric: true,
      cell_class: "wide-only",
      searchable: false,
    ),
    column("following", "Series followed", cell_class: "wide-only", searchable: false),
  ]
}

view FolderCell(folder: FolderSummary, field: Text) {
  match field {
    "name" => <a class="row-link row" href="/counter/{folder.reader_id}" aria-label={folder.name}>
      <Avatar name={folder.name}/><b>{folder.name}</b>
    </a>
    "number" => "No. {folder.number}"
    "waiting" => <span class.waiting={folder.waiting > 0}>{folder.waiting}</span>
    "releasable" => <span class.to-do={folder.releasable > 0}>{folder.releasable}</span>
    "due_last_call" => <span class.to-do={folder.due_last_call > 0}>{folder.due_last_call}</span>
    "waiting_since" => if folder.waiting_since is some(since) {
      <RelativeTime at={since} is_past={true}/>
    } else {
      "–"
    }
    else => "{folder.following}"
  }
}
