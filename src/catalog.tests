import test_tabs { css }
import server/scenarios { anonymous }
import ./account { joined, signed_in }
import ./main { play }

with scenarios

test "a reader sees the series in the order of their titles" with test_tabs {
  play(() => {
    for title in ["Zero Hour", "ash & ember", "Night Ferry"] {
      _ = signed_in("owner").send(Server.catalog.add(Series { title }))
    }

    tab = joined("ann").open_tab("/")
    expect tab.texts(css("li")) == ["ash & ember", "Night Ferry", "Zero Hour"]
  })
}

test "a title is only carried once, however it's typed" {
  play(() => {
    clerk = signed_in("owner")
    _ = clerk.send(Server.catalog.add(Series { title: "Night Ferry" }))
    expect clerk.send(Server.catalog.add(Series { title: " night  FERRY" })) fails e
      and e.message == "The shop already carries Night Ferry."
  })
}

test "a reader can't add a series, and a visitor can't see any" {
  play(() => {
    adding = Server.catalog.add(Series { title: "Night Ferry" })
    expect joined("ann").send(adding) fails e and e.kind is :forbidden
    expect anonymous().send(Server.catalog.list()) fails e and e.kind is :signed_out
  })
}
