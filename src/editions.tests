import test_tabs { css }
import server/scenarios { anonymous }
import ../share/months { month }
import ./account { joined, signed_in }
import ./main { play }
import ./plans

test "a lead adds editions, which are listed in the order that they end" with scenarios, test_tabs {
  play(() => {
    tab = signed_in("lead").open_tab("/editions")
    expect tab.is_visible("There are no editions yet.")
    for (name, until) in [("Basalt", "2029-06"), ("Chert", "2027-03")] {
      tab.click("Add an edition")
      tab.type("Name", name)
      tab.type("Promised through", until)
      tab.click("Add")
    }

    expect tab.texts(css(".edition h2")) == ["Chert", "Basalt"]
    expect tab.texts(css(".edition hgroup p"))
      == ["Through Mar 2027 · 1 month left", "Through Jun 2029 · 28 months left"]
  })
}

test "an edition needs a name of its own, and a month that hasn't passed" with scenarios {
  play(() => {
    lead = signed_in("lead")
    _ = lead.send(Server.editions.add("Basalt 12", month("2029-06")))
    expect lead.send(Server.editions.add(" basalt  12", month("2030-06"))) fails e
      and e.message == "There's already an edition called Basalt 12."
    expect lead.send(Server.editions.add("Agate", month("2027-02"))) fails e
      and e.message == "Feb 2027 has already passed."
  })
}

test "only a lead can add an edition, and a stranger sees none" with scenarios, test_tabs {
  play(() => {
    ann = joined("ann")
    expect not ann.open_tab("/editions").is_visible("Add an edition")
    expect ann.send(Server.editions.add("Basalt", month("2029-06"))) fails e
      and e.message == "Only a release lead can change an edition."
    expect anonymous().send(Server.plans.current()) fails e and e.kind is :signed_out
  })
}
