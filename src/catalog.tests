import test_tabs { css }
import server/scenarios { anonymous }
import ./account { joined, signed_in }
import ./main { play }

with scenarios

test "a reader sees the series in the order of their titles, and can search them" with test_tabs {
  play(() => {
    for title in ["Zero Hour", "ash & ember", "Night Ferry"] {
      _ = signed_in("owner").send(Server.catalog.add(Series { title }))
    }

    tab = joined("ann").open_tab("/series")
    expect tab.texts(css(".rack b")) == ["ash & ember", "Night Ferry", "Zero Hour"]
    expect not tab.is_visible("Add a series")
    tab.type("Search", "ferry")
    expect tab.texts(css(".rack b")) == ["Night Ferry"]
    tab.type("Search", "moth")
    expect tab.is_visible("No series matches “moth”.")
  })
}

test "a clerk adds a series, edits it and removes it" with test_tabs {
  play(() => {
    tab = signed_in("owner").open_tab("/series")
    tab.click("Add a series")
    tab.type("Title", " ")
    tab.click("Add to the catalog")
    expect tab.is_visible("Enter a title of up to 80 characters.")
    tab.type("Title", "Night Fery")
    tab.type("Cover color", "teal")
    expect tab.texts(css(".cover.teal")) == ["Night Fery"]
    tab.click("Add to the catalog")

    tab.click("Edit")
    tab.type("Title", "Night Ferry")
    tab.click("Save")
    expect tab.texts(css("h1")) == ["Night Ferry"] and tab.count(css(".cover.teal")) == 1

    tab.click("Remove")
    tab.click("Remove it")
    expect tab.is_visible("The shop hasn't listed any series yet.")
  })
}

test "a title is only carried once, however it's typed" {
  play(() => {
    clerk = signed_in("owner")
    _ = clerk.send(Server.catalog.add(Series { title: "Night Ferry" }))
    expect clerk.send(Server.catalog.add(Series { title: " night  FERRY" })) fails e
      and e.message == "The shop already carries Night Ferry."
  })
}

test "a title that's pasted with a no-break space isn't carried a second time" {
  play(() => {
    clerk = signed_in("owner")
    _ = clerk.send(Server.catalog.add(Series { title: "Night Ferry" }))
    expect clerk.send(Server.catalog.add(Series { title: "Night\u{a0}Ferry" })) fails e
      and e.message == "The shop already carries Night Ferry."
  })
}

test "a reader can't change the catalog, and a visitor can't see it" {
  play(() => {
    (ann, ferry, moth) = (joined("ann"), Series { title: "Night Ferry" }, Series { title: "Moth" })
    id = signed_in("owner").send(Server.catalog.add(ferry))
    seen = Seen.of(ann.send(Server.catalog.one(id)).listing)
    expect ann.send(Server.catalog.add(moth)) fails e and e.kind is :forbidden
    expect ann.send(Server.catalog.update(id, Edit.of(ferry, moth))) fails e
      and e.kind is :forbidden
    expect ann.send(Server.catalog.remove(seen)) fails e and e.kind is :forbidden
    expect anonymous().send(Server.catalog.list()) fails e and e.kind is :signed_out
  })
}
