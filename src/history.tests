import calls { Edit, Seen }
import test_tabs { css }
import server/scenarios
import ../share/months { month }
import ./editions
import ./main { play }
import ./pasted_lists
import ./people
import ./plans
import ./pledges
import ./scenes { details_of, joined, list_version, new_promise, pledge, set_up, signed_in }
import ./versions

test "the history says who made each change, and leaves out what was refused"
    with scenarios, test_tabs {
  play(() => {
    group = set_up()
    (lead, ann) = (copy group.lead, copy group.ann)
    ann.send(Server.pledges.withdraw(ann.send(pledge(group.python, "2027-03", "2027-08"))))
    _ = ann.send(pledge(group.openssl, "2028-01", "2028-01"))
    _ = ann.post_call(pledge(group.python, "2026-12", "2027-08"))
    lead.send(new_promise(lead, group.basalt, "2029-06"))
    moved = details_of("nginx 1.26", "2028-03", [group.chert])

    // The second of these edits changes nothing.
    for _ in 0..2 {
      _ = ann.send(group.editing(group.nginx, it => { it = moved }))
    }

    ann.send(Server.versions.remove(group.nginx.id, Seen.of(moved)))
    _ = ann.send(Server.pasted_lists.add(group.chert, "zlib 1.3 2028-06\nxz 5.6 2028-06"))
    lead.send(Server.people.set_disabled(group.ann_id, true))

    expect lead.open_tab("/history").texts(css(".deed"))[..9] == [
      "Release lead ended Ann's time as a maintainer, so their pledges have lapsed",
      "Ann added 2 versions to Chert",
      "Ann removed nginx 1.26",
      "Ann edited nginx 1.26: upstream fixes through Mar 2028 (was Mar 2029); in Chert (was Basalt)",
      "Release lead extended Basalt from Jun 2028 to Jun 2029",
      "Ann pledged openssl 3.0 for Jan 2028",
      "Ann withdrew from python 3.10 for Mar 2027 – Aug 2027",
      "Ann pledged python 3.10 for Mar 2027 – Aug 2027",
      "Ann listed nginx 1.26, with upstream fixes through Mar 2029",
    ]
  })
}

test "the history follows an edition from its start to its removal" with scenarios {
  play(() => {
    lead = signed_in("lead")
    id = lead.send(Server.editions.add("Basalt", month("2028-06")))
    _ = lead.send(Server.editions.rename(id, Edit.of("Basalt", "Basalt")))
    _ = lead.send(Server.editions.rename(id, Edit.of("Basalt", "Chert")))
    lead.send(new_promise(lead, id, "2028-01"))
    lead.send(Server.editions.remove(Seen.of(lead.send(Server.plans.edition(id)).edition)))
    expect lead.send(Server.history.list(none)).entries.map(it => it.deed) == [
      "removed Chert and no versions",
      "shortened Chert from Jun 2028 to Jan 2028",
      "renamed Basalt to Chert",
      "added Basalt, promised through Jun 2028",
    ]
  })
}

test "earlier changes and pledges are shown under someone's new name" with scenarios {
  play(() => {
    group = set_up()
    _ = group.ann.send(pledge(group.openssl, "2028-01", "2028-01"))
    _ = group.ann.send(Server.account.rename(Edit.of("Ann", "Anna")))
    expect group.lead.send(Server.history.list(none)).entries[0].author == "Anna"
    expect group.version(group.openssl).pledges[0].maintainer == "Anna"
  })
}

test "the history's second page starts where the first one ends" with scenarios, test_tabs {
  play(() => {
    ann = joined("Ann")
    for number in 1..=51 { _ = list_version(ann, "gcc {number}", "2030-01", []) }

    tab = ann.open_tab("/history")
    expect tab.count(css(".deed")) == 50
    tab.click("Older changes")
    expect tab.texts(css(".deed")) == ["Ann listed gcc 1, with upstream fixes through Jan 2030"]
  })
}
