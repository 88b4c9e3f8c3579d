// The example in README.md, step by step.
import test_tabs { css, open_tab }
import server/scenarios { checkpoint }
import ./account { mailed_code, sign_in_by_form }
import ./main { play }

test "the README's example goes from an empty shop to a slip and a pickup"
    with scenarios, test_tabs {
  play(() => {
    owner = open_tab("/")
    sign_in_by_form(owner, "owner", "a-password")

    owner.click("Series")
    owner.click("Add a series")
    owner.type("Title", "Night Ferry")
    owner.click("Add to the catalog")

    (ann, since) = (open_tab("/", browser: "private"), checkpoint())
    ann.click("Create an account")
    ann.type("Email", "ann@example.com")
    ann.type("Name", "Ann")
    ann.type("Password", "a-long-password")
    ann.click("Join")
    ann.type("Code", mailed_code("ann", since))
    ann.click("Join")

    ann.click("Series")
    ann.click("Night Ferry")
    ann.click("Follow")

    owner.click("Deliveries")
    owner.type("Title", "Night Ferry")
    owner.press("tab")
    expect owner.value("Issue") == "1"
    owner.type("Copies", "3")
    owner.click("Sort into folders")
    expect owner.texts(css(".folders li > *")) == ["No. 2", "Ann"]
    expect owner.texts(css(".figures dd")) == ["1", "2", "0"]

    owner.click("Counter")
    owner.click("Ann")
    owner.click("Mark 1 copy as picked up")
    ann.click("My folder")
    expect ann.texts(css(".strip .picked_up")) == ["1"]
    expect ann.texts(css(".strip .to_come")) == ["2"]
  })
}
