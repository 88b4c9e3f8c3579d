// Compares what the server shows the readers and the clerk with what the plain model says.
import ./account { joined }
import ./counter
import ./deliveries
import ./demand
import ./folders
import ./model { all_comics, Book, Comic, Who }
import ./model_steps { Scene }
import ./shop { days, follow, names }

pub fn compare_all(scene: Scene) {
  for who in Who.all { compare_folder(scene, who) }
  compare_wanted(scene)
  compare_slips(scene)
  compare_counter(scene)
}

fn day_of(scene: Scene, moment: Moment) -> Int { (moment - scene.day_0).ms() / days(1).ms() }

fn compare_folder(scene: Scene, who: Who) {
  reader = scene.readers[Int(who)]
  waiting = reader.send(Server.folders.mine()).waiting
  expect waiting.map(it => it.name) == scene.model.waiting(who)
  expect waiting.map(
    it => (
      day_of(scene, it.set_aside_at),
      it.pulled.is_unwanted,
      it.deadline.map(at => day_of(scene, at)),
    )
  ) == scene.model.in_folder(who).map(it => (it.since, it.is_unwanted, it.deadline))
  for book in Book.all {
    run = reader.send(Server.folders.my_run(scene.id_of(book)))
    expect (run.standing?.place else 0) == (scene.model.followers(book).find(who) else -1) + 1
    past = run.stretches.filter(it => it.status is not :to_come)
    for issue in 1..=3 {
      shown = past.first_where(it => it.first <= issue <= it.last)?.status.name else ""
      expect shown == scene.model.status(who, Comic { book, issue })
    }
  }
}

fn compare_wanted(scene: Scene) {
  gaps = scene.clerk.send(Server.demand.needs()).gaps
  for comic in all_comics() {
    rows = gaps.filter(it => it.title == comic.book.title and it.first <= comic.issue <= it.last)
    missing = Who.all.count(who => scene.model.status(who, comic) == "missing")
    expect rows.size == min(missing, 1)
    expect rows.all(it => it.copies == missing and it.shelved == scene.model.on_shelf(comic))
  }
}

// The wanted list only tells of the shelf where there's a gap, so this brings in a reader who lacks
// every issue.
pub fn compare_shelf(scene: Scene) {
  newcomer = joined("di")
  for series_id in scene.series_ids { follow(newcomer, series_id) }
  gaps = scene.clerk.send(Server.demand.needs()).gaps
  for comic in all_comics() {
    rows = gaps.filter(it => it.title == comic.book.title and it.first <= comic.issue <= it.last)
    expect rows.sum(it => it.shelved) == scene.model.on_shelf(comic)
  }
}

fn compare_slips(scene: Scene) {
  for parcel in scene.model.arrived {
    slip = scene.clerk.send(Server.deliveries.slip(parcel.id))
    served = Who.all.filter(
      who => scene.model.held.any(it => it.who == who and it.delivery_id == parcel.id)
    )
    expect names(slip.folders) == served.map(it => it.name).join(" ")

    // Those whom a second try at the delivery would pass over, however many copies it had.
    undone = scene.model.without(parcel)
    expect names(slip.no_longer_ordering)
      == served.filter(who => not undone.lacks(who, parcel.comic)).map(it => it.name).join(" ")

    late_starts = scene.clerk.send(Server.deliveries.undoing(parcel.id)).late_starts
    expect late_starts.map(it => "{it.reader.name} {it.first}") == scene.model.late_starts(undone)
    expect slip.arrival.copies == parcel.copies
      and slip.for_shelf == parcel.to_shelf() + parcel.released_to_shelf()
    expect slip.releases.map(it => "{it.from.name} {it.to?.name else "shelf"}")
      == parcel.releases.map(it => "{it.from.name} {it.to?.name else "shelf"}")
    expect slip.arrival.issue == parcel.comic.issue and slip.first_issue == parcel.first_issue
    expect (slip.first_entered_as else 0)
      == if parcel.copies < parcel.entered { parcel.entered } else { 0 }
    expect names(slip.still_in_line) == scene.model.line(parcel.comic).map(it => it.name).join(" ")
  }
}

pub fn compare_counter(scene: Scene) {
  listed = scene.clerk.send(Server.counter.list())
  for who in Who.all {
    folder = listed.first_where(it => it.name == who.name) else panic("they have no folder")
    expect folder.waiting == scene.model.waiting(who).size
    expect folder.releasable
      == scene.model.in_folder(who).count(held => scene.model.may_release(held))
    expect folder.due_last_call == scene.model.due(who).size
    expect folder.following == scene.model.wishes.count(it => it.who == who)
  }
}
