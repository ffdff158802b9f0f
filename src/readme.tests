// Follows the example in README.md, step by step. Change the two together.
import test_tabs { css, open_tab }
import server/scenarios { checkpoint }
import ./main { play }
import ./scenes { lead_in, mailed_code, sign_in_by_form }

test "README.md's example gives its figures, whatever the date" with scenarios, test_tabs {
  set_time_limit(2m)
  play(() => {
    _ = lead_in(each("2027-03", "2041-12", "2089-12"))
    (tab, since) = (open_tab("/"), checkpoint())
    sign_in_by_form(tab, "lead", "a-password")
    tab.click("Editions")
    tab.click("Add an edition")
    tab.type("Name", "Basalt")
    tab.type("Promised through", "2090-12")
    tab.click("Add")

    tab.click("People")
    tab.click("Invite someone")
    tab.type("Their name", "Ann")
    tab.type("Their email", "ann@example.com")
    tab.click("Invite")
    tab.visit("/reset#{mailed_code("ann", since)}")
    tab.type("Password", "anns-password")
    tab.click("Set password")
    tab.click("Sign in with it")
    sign_in_by_form(tab, "ann", "anns-password")

    tab.click("Editions")
    tab.click("Basalt")
    tab.click("Add versions")
    tab.type("Package versions, one on each line", "openssl 3.0 2089-12")
    tab.click("Add them")
    expect tab.texts(css(".figure")) == ["12", "0", "12"]

    tab.click("openssl 3.0")
    tab.type("From", "2090-01")
    tab.type("Through", "2090-08")
    tab.click("Pledge these months")
    tab.click("Timeline")
    expect tab.texts(css(".figure")) == ["12", "8", "4", "Sep 2090"]

    tab.click("Editions")
    tab.click("Preview an extension of Basalt")
    expect tab.value("Promise it through") == "2091-12"
    expect tab.texts(css(".figure")) == ["12", "1", "16"]
    expect tab.is_visible("Only a release lead can go ahead.")
  })
}
