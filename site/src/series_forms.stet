// The dialogs in which a clerk adds a series to the catalog, or edits one.
import editing { Draft }
import router
import widgets/dialog { Dialog }
import ../../share/comics { Emblem, Ink, Series }
import ../../src/catalog { Listing }
import ./cover { Cover }
import ./layout { Field }

pub view NewSeriesDialog(on.close) {
  var draft = Draft<Series>.blank()

  <Dialog aria-label="New series" on.close={on.close()}>
    <form
      edits={edit @draft}
      key="new"
      on.submit={
        id = await Server.catalog.add(form)
        router.push("/series/{id}")
      }
    >
      <h2>"Add a series"</h2>
      <SeriesFields series={edit @draft}/>
      <footer>
        <button type="button" on.click={on.close()}>"Cancel"</button>
        <button class="primary">"Add to the catalog"</button>
      </footer>
    </form>
  </Dialog>
}

pub view EditSeriesDialog(listing: Listing, on.close) {
  var draft = Draft.of(listing.series)

  <Dialog aria-label="Edit this series" on.close={on.close()}>
    <form
      edits={edit @draft}
      key={listing.id}
      on.submit={
        await Server.catalog.update(listing.id, form)
        on.close()
      }
    >
      <h2>"Edit this series"</h2>
      <SeriesFields series={edit @draft}/>
      <footer>
        <button type="button" on.click={on.close()}>"Cancel"</button>
        <button class="primary">"Save"</button>
      </footer>
    </form>
  </Dialog>
}

view SeriesFields(edit series: Draft<Series>) {
  <Field label="Title" value={edit @series.title} required autofocus autocomplete="off"/>
  <Field label="Publisher" value={edit @series.publisher}/>
  <div><label>"Description" <textarea value={edit @series.blurb}></textarea></label></div>
  <div class="cover-fields">
    <div class="stack">
      <label>
        "Cover color"
        <select value={edit @series.ink}>
          for ink in Ink.all { <option value={ink.name}>{ink.name}</option> }
        </select>
      </label>
      <label>
        "Cover emblem"
        <select value={edit @series.emblem}>
          for emblem in Emblem.all { <option value={emblem.name}>{emblem.name}</option> }
        </select>
      </label>
    </div>
    <Cover
      series={Series {
        title: @series.title.value() else "Untitled",
        ink: @series.ink.value() else :red,
        emblem: @series.emblem.value() else :bolt,
      }}
    />
  </div>
}
