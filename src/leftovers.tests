import calls { Seen }
import tasks
import test_tabs { BrowserTab, css }
import server/scenarios { TestClient, anonymous, kill, start, wait }
import ./editions
import ./main { play }
import ./pasted_lists
import ./people
import ./plans
import ./pledges
import ./scenes {
  all_offers, all_pledges, deeds, details_of, figures, invited, lead_in, list_version, new_promise,
  offer, pledge, propose, proposed, removing, rows_of, set_up, with_offers,
}

fn listed(reader: TestClient) -> List<Text> {
  reader.send(Server.plans.current()).versions.map(it => "{it.package}: {it.edition_names()}")
}

const all_three: List<Text> = ["nginx: Basalt", "openssl: Basalt, Chert", "python: Basalt"]

// Has the lead get as far as the question, from the edition's page, and returns what it says.
fn ask(tab: BrowserTab) -> Text {
  tab.click("More")
  tab.click("Remove")
  tab.texts(css("dialog p")).join(" ")
}

// Returns what the question said.
fn remove_by_page(lead: TestClient, edition_id: Str) -> Text {
  tab = lead.open_tab("/editions/{edition_id}")
  question = ask(tab)
  tab.click("Remove it")
  expect tab.address() == "/editions"
  tab.close()
  question
}

const none_goes = "No version will go with it."
const one_goes = "1 version will go with it, since no other edition has it."
const two_go = "2 versions will go with it, since no other edition has them."

test "an edition's leftovers go with it, and stay gone after a restart" with scenarios, test_tabs {
  play(() => {
    group = set_up()
    earlier = deeds(group.lead)
    expect remove_by_page(group.lead, group.basalt) == two_go
    if each(false, true) {
      kill()
      start([])
    }

    tab = group.ann.open_tab("/packages")
    expect rows_of(tab) == ["openssl 3.0 | Chert | Sep 2027 | 15 | 15 | Gap ahead"]
    tab.click("Timeline")
    expect tab.texts(css(".figure"))[..3] == ["15", "0", "15"]
    tab.click("History")
    expect tab.texts(css(".deed")) == ["Release lead removed Basalt and 2 versions"] + earlier
    tab.visit("/packages/{group.python.id}")
    expect tab.is_visible("That package version has been removed.")
  })
}

test "a version that went can be listed afresh, with a new upstream date" with scenarios {
  play(() => {
    group = set_up()
    group.lead.send(removing(group.lead, group.basalt))
    expect group.ann.send(Server.pasted_lists.add(group.chert, "python 3.10 2027-10")) == 1
    expect figures(group.ann) == (29, 0, 29)
  })
}

test "a shared version goes only with the last of its editions" with scenarios, test_tabs {
  play(() => {
    group = set_up()
    expect remove_by_page(group.lead, group.chert) == none_goes
    expect listed(group.ann) == ["nginx: Basalt", "openssl: Basalt", "python: Basalt"]
    expect figures(group.ann) == (25, 0, 25)
    expect deeds(group.ann)[0] == "Release lead removed Chert and no versions"

    expect remove_by_page(group.lead, group.basalt)
      == "3 versions will go with it, since no other edition has them."
    expect listed(group.ann).is_empty()
  })
}

test "a version that was already in no edition stays, and shortening removes nothing"
    with scenarios, test_tabs {
  play(() => {
    group = set_up()
    _ = list_version(group.ann, "zlib 1.3", "2029-01", [])
    _ = group.ann.send(group.editing(group.nginx, it => { it.edition_ids = [] }))
    group.lead.send(new_promise(group.lead, group.basalt, "2028-03"))
    expect listed(group.ann)
      == ["nginx: none", "openssl: Basalt, Chert", "python: Basalt", "zlib: none"]

    expect remove_by_page(group.lead, group.basalt) == one_goes
    expect listed(group.ann) == ["nginx: none", "openssl: Chert", "zlib: none"]
    expect deeds(group.ann)[0] == "Release lead removed Basalt and 1 version"
  })
}

test "an edition that has run out keeps its versions until it's removed" with scenarios {
  play(() => {
    group = set_up()
    lead = lead_in("2028-07")
    expect listed(lead) == all_three
    lead.send(removing(lead, group.basalt))
    expect listed(lead) == ["openssl: Chert"]
  })
}

test "a lead is stopped if other versions would go than when they were asked, even as many"
    with scenarios, test_tabs {
  play(() => {
    (group, is_swapped) = (set_up(), each(false, true))
    tab = group.lead.open_tab("/editions/{group.basalt}")
    expect ask(tab) == two_go
    _ = group.ann.send(group.editing(group.nginx, it => {
      it.edition_ids = [group.basalt, group.chert]
    }))

    if is_swapped {
      _ = group.ann.send(group.editing(group.openssl, it => { it.edition_ids = [group.basalt] }))
    }

    before = (group.lead.send(Server.plans.current()), deeds(group.lead))

    // The page behind the question may or may not have heard of the change.
    if each(false, true) { wait(15s) }
    tab.click("Remove it")
    expect tab.has_text(css("body"), "The versions that would go have changed")
    expect (group.lead.send(Server.plans.current()), deeds(group.lead)) == before

    expect ask(tab) == if is_swapped { two_go } else { one_goes }
    tab.click("Remove it")
    expect listed(group.ann)
      == if is_swapped { ["nginx: Chert"] } else { ["nginx: Chert", "openssl: Chert"] }
  })
}

test "editing or renaming a leftover doesn't stop its edition's removal" with scenarios {
  play(() => {
    group = set_up()
    removal = removing(group.lead, group.basalt)
    tengine = details_of("tengine 3.1", "2027-01", [group.basalt])
    _ = group.ann.send(group.editing(group.nginx, it => { it = tengine }))
    group.lead.send(removal)
    expect listed(group.ann) == ["openssl: Chert"]
  })
}

test "a removal has to name just the versions that would go, once each" with scenarios {
  play(() => {
    group = set_up()
    (python, nginx) = (group.python.id, group.nginx.id)
    basalt = Seen.of(group.version(group.python).editions[0])
    wrong: List<List<Text>> = [
      [],
      [python],
      [python, python],
      [python, nginx, nginx],
      [python, nginx, group.openssl.id],
    ]
    for told in wrong {
      expect group.lead.send(Server.editions.remove(basalt, 0, told)) fails e
        and e.message.starts_with("The versions that would go have changed")
    }

    expect listed(group.ann) == all_three
    group.lead.send(Server.editions.remove(basalt, 0, each([python, nginx], [nginx, python])))
  })
}

test "removing an edition ends its proposal, as the question says" with scenarios, test_tabs {
  play(() => {
    group = set_up()
    group.lead.send(propose(group.basalt, "2029-06"))
    expect remove_by_page(group.lead, group.basalt)
      == "{two_go} The proposal will end. It has no offers."
    expect listed(group.ann) == ["openssl: Chert"] and proposed(group.ann).is_empty()
  })
}

test "nobody but a lead can remove an edition and its leftovers" with scenarios {
  play(() => {
    (group, (observer, _)) = (set_up(), invited("olga", :observer))
    removal = removing(group.lead, group.basalt)
    for other in [copy group.ann, observer] {
      expect other.send(removal) fails e and e.kind is :forbidden
    }

    expect anonymous().send(removal) fails e and e.kind is :signed_out
    expect listed(group.lead) == all_three
  })
}

test "thousands of leftovers go at once" with scenarios, test_tabs {
  set_time_limit(3m)
  play(() => {
    group = set_up()
    lines = List.filled_by(5_000, n => "package{n} 1.0 2027-10")
    _ = group.ann.send(Server.pasted_lists.add(group.basalt, lines.join("\n")))
    expect remove_by_page(group.lead, group.basalt)
      == "5,002 versions will go with it, since no other edition has them."
    expect listed(group.ann) == ["openssl: Chert"]
    expect deeds(group.ann)[0] == "Release lead removed Basalt and 5,002 versions"
  })
}

// ## Pledges and offers

const one_stays = "1 version that has pledges or offers will stay listed, in no edition."

test "a version that has a pledge stays, even if that has lapsed or is over"
    with scenarios, test_tabs {
  play(() => {
    group = set_up()
    _ = group.ann.send(pledge(group.python, "2027-03", "2027-04"))
    if each(false, true) {
      group.lead.send(Server.people.set_disabled(group.ann_id, true))
    }

    lead = lead_in(each("2027-03", "2027-05"))
    expect remove_by_page(lead, group.basalt) == "{one_goes} {one_stays}"
    expect listed(lead) == ["openssl: Chert", "python: none"]
    expect all_pledges(lead) == ["Ann: python, Mar 2027 – Apr 2027"]
    expect deeds(lead)[0] == "Release lead removed Basalt and 1 version"
  })
}

test "a pledged version that's left in no edition has no calendar, and its months are spare"
    with scenarios, test_tabs {
  play(() => {
    group = set_up()
    zlib = list_version(group.ann, "zlib 1.3", "2026-01", [group.basalt])
    for picked in [copy zlib, copy group.python] {
      _ = group.ann.send(pledge(picked, "2027-03", "2027-06"))
    }

    expect remove_by_page(group.lead, group.basalt)
      == "{one_goes} 2 versions that have pledges or offers will stay listed, in no edition."
    tab = group.ann.open_tab("/packages/{zlib.id}")
    expect tab.is_visible("It isn't in any edition, so we don't carry it.")
    expect tab.count(css(".calendar")) == 0
    expect tab.texts(css(".pledge")) == ["Ann · Mar 2027 – Jun 2027"]
    expect tab.is_visible("4 spare months: still pledged, and will count if needed again")
  })
}

test "a lead is stopped if a pledge is made or withdrawn while they're being asked" with scenarios {
  play(() => {
    group = set_up()
    of_both = removing(group.lead, group.basalt)
    anns = group.ann.send(pledge(group.python, "2027-03", "2027-04"))
    expect group.lead.send(of_both) fails e and e.message.starts_with("The versions that would go")

    of_nginx = removing(group.lead, group.basalt)
    group.ann.send(Server.pledges.withdraw(anns))
    expect group.lead.send(of_nginx) fails e and e.message.starts_with("The versions that would go")
    expect listed(group.ann) == all_three
  })
}

test "an offer that ends with the edition doesn't keep its version" with scenarios, test_tabs {
  play(() => {
    (group, bo, _) = with_offers()
    expect remove_by_page(group.lead, group.basalt)
      == "{two_go} The proposal and its 3 offers will end for good."
    expect listed(bo) == ["openssl: Chert"] and all_offers(bo).is_empty()
  })
}

test "an offer for another edition's proposal keeps its version, even if it doesn't count"
    with scenarios, test_tabs {
  play(() => {
    group = set_up()
    group.lead.send(propose(group.chert, "2029-06"))
    _ = group.ann.send(offer(group.chert, [group.openssl], "2029-01", "2029-03"))
    _ = group.ann.send(group.editing(group.openssl, it => { it.edition_ids = [group.basalt] }))
    if each(false, true) {
      group.lead.send(Server.people.set_disabled(group.ann_id, true))
    }

    expect remove_by_page(group.lead, group.basalt) == "{two_go} {one_stays}"
    expect listed(group.lead) == ["openssl: none"]
    expect all_offers(group.lead) == ["Ann: openssl, Jan 2029 – Mar 2029"]
  })
}

// ## Races and crashes

test "of a removal and a call that needs one of its leftovers, sent at once, just one succeeds"
    with scenarios {
  play(() => {
    group = set_up()
    (removal, is_pledge) = (removing(group.lead, group.basalt), each(false, true))
    sharing = group.editing(group.python, it => it.edition_ids.push(group.chert))
    simulate(only: [], () => {
      replies = tasks.map_index(2, i => if i == 0 {
        group.lead.post_call(removal)
      } else if is_pledge {
        group.ann.post_call(pledge(group.python, "2027-03", "2027-04"))
      } else {
        group.ann.post_call(sharing)
      })

      expect replies.all(reply => reply.status() < 500)
      is_removed = replies[0].status() == 200
      expect (replies[1].status() == 200) == not is_removed
      expect listed(group.lead).size == if is_removed { 1 } else { 3 }
    })
  })
}

test "an edition and its leftovers go together, and once, even if the server crashes or its disk fails"
    with scenarios {
  play(() => {
    group = set_up()
    (removal, earlier) = (removing(group.lead, group.basalt), deeds(group.lead))
    same_call = group.lead.with_header("idempotency-key", "removal")
    _ = simulate(() => same_call.post_call(removal))
    is_removed = group.lead.send(Server.plans.current()).edition(group.basalt) is none
    expect listed(group.lead) == if is_removed { ["openssl: Chert"] } else { all_three }

    same_call.send(removal)
    expect listed(group.lead) == ["openssl: Chert"]
    expect deeds(group.lead) == ["Release lead removed Basalt and 2 versions"] + earlier
  })
}
