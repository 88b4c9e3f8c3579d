// The form for copies that have just arrived, and beside it where they would go.
import calls
import page
import router
import text_search
import widgets/combobox { Combobox }
import ../../share/comics { IssueNumber, Quantity, Source }
import ../../src/catalog { Entry }
import ../../src/deliveries { Arrival }
import ./arrival_preview { ArrivalPreview }
import ./layout { Field }

// A link can suggest the series, the issue and the source.
pub view ArrivalForm(
  entries: [Entry],
  suggested: Entry?,
  suggested_issue: Int?,
  suggested_source: Source,
) {
  var title: Text = suggested?.listing.series.title else ""
  var typed_issue: IssueNumber? = first_issue(suggested, suggested_issue)
  var has_own_issue = false
  var typed_copies: Quantity? = none

  // Coming back to a form, the page puts back just what was typed, so the issue would be suggested
  // anew beside the old count. With a key for each visit, the form starts afresh instead.
  var visit = page.uuid()

  live matches = best_matches(entries, @title.trim())
  live chosen = @matches.first_where(it => text_search.equals_no_case(title_of(it), @title.trim()))

  // The issue follows the series, until the clerk types one of their own.
  fn set_title(text: Str) {
    @title = text
    if @has_own_issue { return }
    is_linked = @chosen?.listing.id == suggested?.listing.id
    @typed_issue = first_issue(@chosen, if is_linked { suggested_issue } else { none })
  }

  fn receive(issue: IssueNumber, copies: Quantity, source: Source) {
    series_id = @chosen?.listing.id else fail calls.invalid("Choose a series from the catalog.")
    id = await Server.deliveries.receive(Arrival { series_id, issue, copies, source })
    router.push("/deliveries/{id}")
  }

  <div class="panel arrival">
    // allow(unchecked-edit): It adds a delivery, and only suggests the issue.
    <form key={@visit} data-never-store="" on.submit={await receive(form)}>
      <h2>"What came in?"</h2>
      <label>
        "Title"
        <Combobox
          text={@title}
          options={@matches.map(title_of)}
          mode={:auto_highlight}
          no_options="The catalog has no such series."
          placeholder="Start typing a title"
          required
          autofocus={suggested is none}
          on.input={set_title(value)}
          on.pick={set_title(value)}
        >
          view row(option) { {option} }
        </Combobox>
      </label>
      <div class="fields">
        <Field
          label="Issue"
          name="issue"
          inputmode="numeric"
          value={edit @typed_issue}
          required
          on.input={@has_own_issue = true}
        />
        <Field
          label="Copies"
          name="copies"
          inputmode="numeric"
          value={edit @typed_copies}
          required
          autofocus={suggested is not none}
        />
      </div>
      <label>
        "Source"
        <select name="source" value={suggested_source.name}>
          for choice in Source.all { <option value={choice.name}>{choice.label}</option> }
        </select>
      </label>
      <footer><button class="primary">"Sort into folders"</button></footer>
    </form>
    if @chosen is some(entry) and @typed_issue is some(issue) {
      <ArrivalPreview listing={entry.listing} issue={issue} copies={@typed_copies}/>
    } else {
      <p class="empty wide-only">"Choose an issue to see who is in line for it."</p>
    }
  </div>
}

fn title_of(entry: Entry) -> Text { entry.listing.series.title.trim() }

// Enter picks the first, so a title that's typed in full goes ahead of any that only contain it.
fn best_matches(entries: [Entry], typed: Str) -> List<Entry> {
  entries
    .filter(it => text_search.contains(title_of(it), typed))
    .sorted_by(it => (title_of(it) != typed, not text_search.equals_no_case(title_of(it), typed)))
}

// With no series to go by, the field starts blank, since any number would be a guess.
fn first_issue(suggested: Entry?, suggested_issue: Int?) -> IssueNumber? {
  entry = try suggested
  if suggested_issue is some(issue) { IssueNumber.of(issue) } else { entry.next_issue }
}
