import tasks
import test_tabs { BrowserTab, css }
import server/scenarios { kill, wait, start }
import ../share/months { month }
import ./editions
import ./main { play }
import ./people
import ./plans
import ./scenes {
  additions, all_offers, all_pledges, deeds, dropping, invited, joined, lead_in, moving,
  new_promise, offer, pledge, propose, proposed, set_up, with_offers,
}

test "a lead makes, moves and drops a proposal, and nothing else in the plan changes"
    with scenarios {
  play(() => {
    group = set_up()
    before = group.ann.send(Server.plans.current())
    group.lead.send(propose(group.basalt, "2029-06"))
    _ = group.lead.send(moving(group.basalt, "2029-06", "2028-07"))
    _ = group.lead.send(moving(group.basalt, "2028-07", "2028-07"))
    kill()
    start([])
    proposal = plan.Proposal { edition_id: group.basalt, until: month("2028-07") }
    expect group.ann.send(Server.plans.current()) == plan.Plan { ..before, proposals: [proposal] }

    group.lead.send(dropping(group.lead, group.basalt))
    expect group.ann.send(Server.plans.current()) == before
    expect deeds(group.ann)[..3] == [
      "Release lead dropped the proposal to extend Basalt to Jul 2028",
      "Release lead moved the proposal for Basalt from Jun 2029 to Jul 2028",
      "Release lead proposed extending Basalt to Jun 2029",
    ]
  })
}

test "a proposal needs a month that's later than the promise, and hasn't passed" with scenarios {
  play(() => {
    group = set_up()
    group.lead.send(propose(group.basalt, "2029-06"))
    expect group.lead.send(propose(group.chert, "2028-12")) fails e
      and e.message == "Chert is already promised through Dec 2028. Propose a later month."
    expect group.lead.send(moving(group.basalt, "2029-06", "2028-06")) fails e
      and e.message.starts_with("Basalt is already promised through Jun 2028.")

    lead = lead_in("2029-09")
    for call in [
      lead.post_call(propose(group.chert, "2029-08")),
      lead.post_call(moving(group.basalt, "2029-06", "2029-08")),
    ] {
      expect call.status() == 400 and call.body.contains("Aug 2029 has already passed.")
    }

    expect proposed(lead) == ["Jun 2029"]
    _ = lead.send(moving(group.basalt, "2029-06", "2029-09"))
  })
}

test "an edition has one proposal at most, even if two are made at once" with scenarios {
  play(() => {
    group = set_up()
    making = ["2029-06", "2030-06"].map(until => propose(group.basalt, until))
    simulate(only: [], () => {
      replies = tasks.map_index(2, i => group.lead.post_call(making[i]))
      expect replies.count(reply => reply.status() == 200) == 1
      expect group.lead.send(propose(group.basalt, "2031-06")) fails e
        and e.message == "Basalt already has a proposal."
    })
  })
}

test "only a lead can make, move or drop a proposal" with scenarios {
  play(() => {
    (group, (observer, _)) = (set_up(), invited("olga", :observer))
    group.lead.send(propose(group.basalt, "2029-06"))
    for other in [copy group.ann, observer] {
      expect other.send(propose(group.chert, "2029-06")) fails e and e.kind is :forbidden
      expect other.send(moving(group.basalt, "2029-06", "2029-12")) fails e and e.kind is :forbidden
      expect other.send(dropping(other, group.basalt)) fails e and e.kind is :forbidden
      expect proposed(other) == ["Jun 2029"]
    }
  })
}

test "a screen that's out of date can't move or drop a proposal" with scenarios {
  play(() => {
    group = set_up()
    group.lead.send(propose(group.basalt, "2029-06"))
    (late_move, late_drop) =
      (moving(group.basalt, "2029-06", "2030-06"), dropping(group.lead, group.basalt))
    _ = group.lead.send(moving(group.basalt, "2029-06", "2029-12"))
    expect group.lead.send(late_move) fails e and e.code == "changed_elsewhere"
    expect group.lead.send(late_drop) fails e and e.code == "changed_elsewhere"
    group.lead.send(dropping(group.lead, group.basalt))
    expect group.lead.send(late_move) fails e and e.message == "That proposal has ended."
  })
}

test "a new promise ends its own edition's proposal, and no other" with scenarios {
  play(() => {
    group = set_up()
    group.lead.send(propose(group.basalt, "2029-06"))
    group.lead.send(propose(group.chert, "2029-12"))
    group.lead.send(new_promise(group.lead, group.basalt, "2028-06"))
    _ = group.lead.send(Server.editions.rename(group.basalt, Edit.of("Basalt", "Agate")))
    expect proposed(group.lead) == ["Jun 2029", "Dec 2029"]

    group.lead.send(new_promise(group.lead, group.basalt, each("2028-05", "2028-07", "2031-01")))
    expect proposed(group.lead) == ["Dec 2029"]
    expect deeds(group.lead)[0].ends_with(", which ended its proposal")
  })
}

// ## Through the page

test "a lead proposes an extension and moves it" with scenarios, test_tabs {
  play(() => {
    group = set_up()
    tab = group.lead.open_tab("/editions/{group.basalt}/proposal")
    expect tab.is_visible("Basalt has no proposal")
    tab.click("Go to Basalt")
    tab.click("Propose an extension")
    tab.type("Proposed last month", "2028-06")
    tab.click("Propose it")
    expect tab.has_text(css("dialog"), "Basalt is already promised through Jun 2028.")
    tab.type("Proposed last month", "2029-06")
    tab.click("Propose it")
    expect tab.texts(css("h1")) == ["Proposal: Basalt through Jun 2029"]
    expect tab.texts(css(".figure")) == ["21", "0", "0", "21"]
    expect additions(tab)
      == ["nginx 1.26: 3 0 0 3", "openssl 3.0: 6 0 0 6", "python 3.10: 12 0 0 12"]

    tab.click("Move")
    tab.type("Proposed last month", "2028-12")
    tab.click("Move it")
    expect additions(tab) == ["python 3.10: 6 0 0 6"]
    tab.click("Preview the extension")
    expect tab.is_visible("Extend to Dec 2028")
  })
}

test "anyone reaches a proposal from the timeline or its edition, and sees who has offered what"
    with scenarios, test_tabs {
  play(() => {
    ((group, _, _), (observer, _)) = (with_offers(), invited("olga", :observer))
    if each(false, true) {
      kill()
      start([])
    }

    tab = observer.open_tab("/")
    expect tab.texts(css(".figure")) == ["31", "0", "31", "Now"]
    tab.click("Proposal: Basalt through Jun 2029")
    expect tab.texts(css(".figure")) == ["21", "0", "12", "9"]
    expect additions(tab)
      == ["nginx 1.26: 3 0 0 3", "openssl 3.0: 6 0 3 3", "python 3.10: 12 0 9 3"]
    expect tab.texts(css(".additions tr:last-child small")) == [
      "Jul 2028 – Jun 2029",
      "Ann: Jul 2028 – Mar 2029",
      "Bo: Jan 2029 – Mar 2029",
      "Apr 2029 – Jun 2029",
    ]
    expect not tab.is_visible("Move")

    tab.visit("/editions/{group.basalt}")
    expect not tab.is_visible("Propose an extension")
    tab.click("Proposal: Basalt through Jun 2029")
    expect tab.address() == "/editions/{group.basalt}/proposal"
  })
}

test "a month counts as pledged before offered, and as offered only by an offer that counts for this proposal"
    with scenarios, test_tabs {
  play(() => {
    (group, bo) = (set_up(), joined("Bo"))
    _ = bo.send(pledge(group.openssl, "2028-11", "2028-12"))
    group.lead.send(new_promise(group.lead, group.chert, "2028-06"))
    group.lead.send(propose(group.basalt, "2029-06"))
    group.lead.send(propose(group.chert, "2029-06"))
    _ = group.ann.send(offer(group.chert, [group.openssl], "2028-10", "2029-01"))
    _ = bo.send(offer(group.basalt, [group.openssl], "2029-01", "2029-06"))

    tab = bo.open_tab("/editions/{group.chert}/proposal")
    expect tab.texts(css(".figure")) == ["12", "2", "2", "8"]
    expect tab.texts(css(".share small")) == [
      "Jul 2028 – Jun 2029",
      "Nov 2028 – Dec 2028",
      "Ann: Oct 2028, Jan 2029",
      "Jul 2028 – Sep 2028, Feb 2029 – Jun 2029",
    ]

    group.lead.send(Server.people.set_disabled(group.ann_id, true))
    tab.reload()
    expect additions(tab) == ["openssl 3.0: 12 2 0 10"]
  })
}

test "a proposal adds no month that has passed" with scenarios, test_tabs {
  play(() => {
    (group, _, _) = with_offers()
    tab = lead_in("2029-03").open_tab("/editions/{group.basalt}/proposal")
    expect tab.texts(css(".figure")) == ["11", "0", "2", "9"]
    tab.close()

    later = lead_in("2029-07").open_tab("/")
    later.click("Proposal: Basalt through Jun 2029")
    expect later.texts(css(".figure")) == ["0", "0", "0", "0"]
    expect later.has_text(css(".alert"), "Jun 2029 has passed")
  })
}

// ## Ending otherwise

type Ending = drop | shorten | remove

// Has the lead get as far as the question, and returns the button that answers yes.
fn ask(tab: BrowserTab, edition_id: Str, ending: Ending) -> Text {
  match ending {
    :drop => {
      tab.visit("/editions/{edition_id}/proposal")
      tab.click("Drop")
      "Drop it"
    }
    :shorten => {
      tab.visit("/editions/{edition_id}/preview?until=2028-03")
      tab.click("Shorten to Mar 2028")
      "Shorten it"
    }
    :remove => {
      tab.visit("/editions/{edition_id}")
      tab.click("More")
      tab.click("Remove")
      "Remove it"
    }
  }
}

test "dropping a proposal, or shortening or removing its edition, says how many offers end, and gives nobody a pledge"
    with scenarios, test_tabs {
  set_time_limit(2m)
  play(() => {
    (group, bo, _) = with_offers()
    group.lead.send(propose(group.chert, "2029-01"))
    _ = bo.send(offer(group.chert, [group.openssl], "2029-01", "2029-01"))
    group.lead.send(Server.people.set_disabled(group.ann_id, true))
    (ending, deed) = each(
      (Ending.drop, "dropped the proposal to extend Basalt to Jun 2029"),
      (Ending.shorten, "shortened Basalt from Jun 2028 to Mar 2028, which ended its proposal"),
      (Ending.remove, "removed Basalt and 2 versions, which ended its proposal"),
    )

    tab = group.lead.open_tab("/")
    yes = ask(tab, group.basalt, ending)
    expect tab.has_text(css("dialog"), "The proposal and its 3 offers will end for good.")
    tab.click(yes)
    expect tab.address() == if ending is :remove { "/editions" } else { "/editions/{group.basalt}" }
    expect proposed(bo) == ["Jan 2029"] and all_offers(bo) == ["Bo: openssl, Jan 2029"]
    expect all_pledges(bo).is_empty() and deeds(bo)[0] == "Release lead {deed}, with 3 offers"
  })
}

test "a lead can't end an offer that came while they were being asked" with scenarios, test_tabs {
  set_time_limit(2m)
  play(() => {
    group = set_up()
    group.lead.send(propose(group.basalt, "2029-06"))
    tab = group.lead.open_tab("/")
    yes = ask(tab, group.basalt, each(Ending.all))
    expect tab.has_text(css("dialog"), "The proposal will end. It has no offers.")
    _ = group.ann.send(offer(group.basalt, [group.python], "2028-07", "2029-03"))
    wait(15s)
    tab.click(yes)
    expect tab.has_text(css("body"), "again before you decide.") and all_offers(group.ann).size == 1
  })
}

test "offers don't come back if the same month is proposed again" with scenarios, test_tabs {
  play(() => {
    (group, _, _) = with_offers()
    group.lead.send(dropping(group.lead, group.basalt))
    group.lead.send(propose(group.basalt, "2029-06"))
    tab = group.lead.open_tab("/editions/{group.basalt}/proposal")
    expect tab.texts(css(".figure")) == ["21", "0", "0", "21"]
    group.lead.send(new_promise(group.lead, group.basalt, "2029-06"))
    expect all_pledges(group.lead).is_empty()
  })
}
