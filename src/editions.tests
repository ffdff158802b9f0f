import tasks
import test_tabs { css }
import server/scenarios { anonymous, becomes_true, kill, start, wait }
import ../share/coverage
import ../share/months { month }
import ../share/spans { span }
import ./account
import ./main { play }
import ./people
import ./pledges
import ./scenes {
  Group, joined, list_version, new_promise, place_of, pledge, removing, rows_of, set_up, signed_in,
}

test "a lead adds editions, which are listed in the order that they end" with scenarios, test_tabs {
  play(() => {
    tab = signed_in("lead").open_tab("/editions")
    expect tab.is_visible("There are no editions yet.")
    for (name, until) in [("Basalt", "2029-06"), ("Chert", "2027-03")] {
      tab.click("Add an edition")
      tab.type("Name", name)
      tab.type("Promised through", until)
      tab.click("Add")
    }

    expect tab.texts(css(".edition h2")) == ["Chert", "Basalt"]
    expect tab.texts(css(".edition hgroup p"))
      == ["Through Mar 2027 · 1 month left", "Through Jun 2029 · 28 months left"]
  })
}

test "editions that end in the same month are listed by name" with scenarios, test_tabs {
  play(() => {
    group = set_up()
    _ = group.lead.send(Server.editions.add("Agate", month("2028-06")))
    expect group.lead.open_tab("/editions").texts(css(".edition h2"))
      == ["Agate", "Basalt", "Chert"]
  })
}

test "an edition needs a name of its own, and a month that hasn't passed" with scenarios {
  play(() => {
    lead = signed_in("lead")
    _ = lead.send(Server.editions.add("Basalt 12", month("2029-06")))
    expect lead.send(Server.editions.add(" basalt  12", month("2030-06"))) fails e
      and e.message == "There's already an edition called Basalt 12."
    expect lead.send(Server.editions.add("Agate", month("2027-02"))) fails e
      and e.message == "Feb 2027 has already passed."
  })
}

test "only a lead can add an edition, and a stranger sees none" with scenarios, test_tabs {
  play(() => {
    ann = joined("ann")
    expect not ann.open_tab("/editions").is_visible("Add an edition")
    expect ann.send(Server.editions.add("Basalt", month("2029-06"))) fails e
      and e.message == "Only a release lead can change an edition."
    expect anonymous().send(Server.plans.current()) fails e and e.kind is :signed_out
  })
}

test "extending an edition opens gaps and lengthens no pledge, even after a restart"
    with scenarios {
  play(() => {
    group = set_up()
    _ = group.ann.send(pledge(group.python, "2027-03", "2028-06"))
    group.lead.send(new_promise(group.lead, group.basalt, "2029-06"))
    kill()
    start([])
    python = group.version(group.python)
    expect python.pledges.map(it => it.span) == [span("2027-03", "2028-06")]
    expect coverage.gaps(python, month("2027-03")) == [span("2028-07", "2029-06")]
  })
}

test "an extension is refused if it would open gaps that the lead wasn't shown" with scenarios {
  play(() => {
    group = set_up()
    extending = new_promise(group.lead, group.basalt, "2029-06")
    _ = list_version(group.ann, "zlib 1.3", "2029-01", [group.basalt])
    expect group.lead.send(extending) fails e and e.message.starts_with("The plan has changed")

    // A pledge of months that were already promised doesn't change the preview.
    again = new_promise(group.lead, group.basalt, "2029-06")
    _ = group.ann.send(pledge(group.python, "2027-03", "2028-06"))
    group.lead.send(again)
  })
}

test "of two promises that are changed at once from the same screen, one stands" with scenarios {
  play(() => {
    group = set_up()
    changes = ["2029-06", "2028-01"].map(until => new_promise(group.lead, group.basalt, until))
    simulate(only: [], () => {
      replies = tasks.map_index(2, i => group.lead.post_call(changes[i]))
      expect replies.count(reply => reply.status() == 200) == 1
    })
  })
}

test "shortening or removing an edition leaves its shared and pledged versions" with scenarios {
  play(() => {
    group = set_up()
    _ = group.ann.send(pledge(group.python, "2027-03", "2028-06"))
    expect group.lead.send(new_promise(group.lead, group.basalt, "2027-02")) fails e
      and e.message == "Feb 2027 has already passed."
    group.lead.send(new_promise(group.lead, group.basalt, "2027-03"))
    group.lead.send(removing(group.lead, group.basalt))
    expect group.version(group.python).pledges.map(it => it.span) == [span("2027-03", "2028-06")]
    expect group.version(group.openssl).edition_names() == "Chert"
  })
}

test "a maintainer can't extend, rename or remove an edition" with scenarios {
  play(() => {
    group = set_up()
    basalt = copy group.version(group.python).editions[0]
    expect group.ann.send(new_promise(group.ann, basalt.id, "2029-06")) fails e
      and e.kind is :forbidden
    expect group.ann.send(Server.editions.rename(basalt.id, Edit.of("Basalt", "Mine"))) fails e
      and e.kind is :forbidden
    expect group.ann.send(Server.editions.remove(Seen.of(basalt))) fails e and e.kind is :forbidden
  })
}

test "an edition counts a shared version only through its own last month"
    with scenarios, test_tabs {
  play(() => {
    group = set_up()
    _ = group.ann.send(pledge(group.openssl, "2028-04", "2028-09"))
    tab = group.ann.open_tab("/editions")
    expect tab.texts(css(".coverage"))
      == ["3 versions · 3 of 25 months pledged", "1 version · 6 of 15 months pledged"]
    expect tab.attribute(css(".edition:last-child .care-pledged"), "style")?.contains("40%") == true
    tab.click("Basalt")
    expect tab.texts(css(".figure")) == ["25", "3", "22"] and not tab.is_visible("More")
    expect rows_of(tab)[1] == "openssl 3.0 | Basalt, Chert | Sep 2027 | 9 | 6 | Gap ahead"
  })
}

test "a lead renames an edition, and then removes it" with scenarios, test_tabs {
  play(() => {
    group = set_up()
    tab = group.lead.open_tab("/editions/{group.basalt}")
    tab.click("More")
    tab.click("Rename")
    tab.type("Name", "chert")
    tab.click("Save")
    expect tab.is_visible("There's already an edition called Chert.")
    tab.type("Name", "BASALT")
    tab.click("Save")
    expect tab.texts(css("h1")) == ["BASALT"]

    tab.click("More")
    tab.click("Remove")
    tab.click("Remove it")
    expect tab.texts(css(".edition h2")) == ["Chert"]
    tab.visit("/editions/{group.basalt}")
    expect tab.is_visible("That edition has been removed.")
  })
}

// ## The preview

test "a lead previews extensions, and nothing changes until they go ahead"
    with scenarios, test_tabs {
  play(() => {
    group = set_up()
    _ = group.ann.send(pledge(group.python, "2027-03", "2028-06"))
    (before, tab) = (group.lead.send(Server.plans.current()), group.lead.open_tab("/editions"))
    tab.click("Preview an extension of Basalt")
    expect tab.is_visible("It's promised through Jun 2028. Any extension opens a gap.")
    expect tab.texts(css(".figure")) == ["21", "3", "36"]
    expect tab.texts(css(".version-lane > a")) == ["nginx 1.26", "openssl 3.0", "python 3.10"]
    expect tab.texts(css(".version-lane .lane-figure")) == ["3", "6", "12"]
    expect tab.texts(css(".bar.care-opened"))
      == ["Apr 2029 – Jun 2029", "Jan 2029 – Jun 2029", "Jul 2028 – Jun 2029"]

    tab.click("+6 months")
    expect tab.texts(css(".figure")) == ["6", "1", "21"]
    expect place_of(tab, "New gap: Jul 2028 – Dec 2028") == "left:75%;width:25%"
    tab.type("Last month", "{Int(month("2029-01"))}")
    expect tab.texts(css(".figure")) == ["8", "2", "23"]
    expect group.lead.send(Server.plans.current()) == before

    tab.click("Extend to Jan 2029")
    expect tab.is_visible("This opens 8 months of gaps in 2 versions.")
    tab.click("Extend it")
    expect tab.is_visible("Through Jan 2029 · 23 months left")
    expect tab.texts(css(".figure")) == ["39", "16", "23"]
  })
}

test "a lead is stopped if the gaps change while they're being asked" with scenarios, test_tabs {
  play(() => {
    group = set_up()
    tab = group.lead.open_tab("/editions/{group.basalt}/preview?until=2028-12")
    tab.click("Extend to Dec 2028")
    _ = list_version(group.ann, "zlib 1.3", "2028-10", [group.basalt])
    expect becomes_true(15s, () => tab.count(css(".bar.care-opened")) == 2)
    tab.click("Extend it")
    expect tab.has_text(css("body"), "The plan has changed since this preview.")
    expect group.version(group.python).editions[0].promised_until == month("2028-06")
  })
}

test "a maintainer can preview any month that hasn't passed, but can't go ahead"
    with scenarios, test_tabs {
  play(() => {
    group = set_up()
    group.lead.send(new_promise(group.lead, group.basalt, "2029-06"))
    tab = group.ann.open_tab("/editions/{group.chert}/preview?until=2029-06")
    expect tab.has_text(css("main hgroup"), "It could run through Jun 2029 with no new gap.")
    expect tab.texts(css(".figure")) == ["0", "0", "52"]
      and not tab.is_visible("Extend to Jun 2029")

    tab.visit("/editions/{group.basalt}/preview?until=2028-09")
    expect tab.texts(css(".figure")) == ["18", "3", "34"]
    expect tab.texts(css(".version-lane .lane-figure")) == ["-3", "-6", "-9"]
    tab.type("Promise it through", "2027-02")
    expect tab.has_text(css(".empty"), "Choose a month from 2027-03 on")
  })
}

test "a lead shortens an edition, and is left with the gaps that they were told"
    with scenarios, test_tabs {
  play(() => {
    group = set_up()
    tab = group.lead.open_tab("/editions/{group.basalt}/preview?until=2027-12")

    // Chert still needs openssl, so only python's months close.
    expect tab.texts(css(".figure")) == ["6", "1", "25"]
    expect tab.texts(css(".version-lane .care-closed")) == ["Jan 2028 – Jun 2028"]
    tab.click("Shorten to Dec 2027")
    expect tab.is_visible("This takes back support that has been promised.")
    tab.click("Shorten it")
    tab.click("Timeline")
    expect tab.texts(css(".figure")) == ["25", "0", "25", "Now"]
  })
}

test "the preview says how far an edition could run, even once it has ended"
    with scenarios, test_tabs {
  play(() => {
    (upstream_until, headroom) = each(
      ("2027-05", "Any extension opens a gap."),
      ("2027-06", "It could run through Jun 2027 with no new gap."),
      ("2099-12", "No extension would open a gap."),
    )

    lead = signed_in("lead")
    id = lead.send(Server.editions.add("Agate", month("2027-03")))
    _ = list_version(lead, "zlib 1.3", upstream_until, [id])
    kill()
    wait(24h * 100)  // It's now June.
    start([])

    tab = signed_in("lead").open_tab("/editions")
    expect tab.is_visible("Ended after Mar 2027")
    tab.click("Preview an extension of Agate")
    expect tab.is_visible("It's promised through Mar 2027. {headroom}")
  })
}

test "the buttons that choose a month fit on a narrow phone" with scenarios, test_tabs {
  play(() => {
    group = set_up()
    tab = group.lead.open_tab("/editions/{group.basalt}/preview?until=2029-06")
    for width in [320, 340, 390, 420] {
      tab.resize(width, 700)
      expect not tab.overflows_horizontally(css(".chooser"))
        and not tab.overflows_horizontally(css(".segmented"))
    }

    tab.click("+5 years")
    expect tab.value("Promise it through") == "2033-06"
  })
}

// ## Spare months

// Ann pledges openssl through December 2028, and then nothing needs it after June.
fn with_spare_months() -> Group {
  group = set_up()
  _ = group.ann.send(pledge(group.openssl, "2027-10", "2028-12"))
  group.lead.send(new_promise(group.lead, group.chert, "2028-06"))
  group
}

test "a maintainer is told that their spare months are still pledged" with scenarios, test_tabs {
  play(() => {
    group = with_spare_months()
    tab = group.ann.open_tab(each("/packages/{group.openssl.id}", "/pledges"))
    expect tab.is_visible("6 spare months: still pledged, and will count if needed again")
  })
}

test "a lead is shown the spare months that an extension would call on" with scenarios, test_tabs {
  play(() => {
    group = with_spare_months()
    tab = group.lead.open_tab("/editions/{group.chert}/preview?until=2028-09")
    expect tab.texts(css(".figure")) == ["0", "0", "16"]
    expect rows_of(tab) == ["Ann | openssl 3.0 | Jul 2028 – Sep 2028"]
    tab.click("Extend to Sep 2028")
    expect tab.is_visible("This opens no new gaps. It calls on 1 pledge for months that are spare.")
    tab.click("Cancel")

    tab.type("Promise it through", "2029-03")
    expect tab.texts(css(".figure")) == ["3", "1", "19"]
    expect rows_of(tab) == ["Ann | openssl 3.0 | Jul 2028 – Dec 2028"]
    tab.click("Extend to Mar 2029")
    expect tab.is_visible(
      "This opens 3 months of gaps in 1 version. It calls on 1 pledge for months that are spare."
    )
    tab.click("Extend it")
    expect tab.is_visible("Through Mar 2029 · 25 months left")
  })
}

test "an extension doesn't call on a pledge that has lapsed" with scenarios, test_tabs {
  play(() => {
    group = with_spare_months()
    group.lead.send(Server.people.set_disabled(group.ann_id, true))
    tab = group.lead.open_tab("/editions/{group.chert}/preview?until=2029-03")
    expect tab.texts(css(".figure")) == ["9", "1", "34"] and rows_of(tab).is_empty()
    tab.click("Extend to Mar 2029")
    expect tab.is_visible("This opens 9 months of gaps in 1 version.")
  })
}

test "an extension doesn't call on months that another edition already needs"
    with scenarios, test_tabs {
  play(() => {
    group = set_up()
    _ = group.ann.send(pledge(group.openssl, "2027-10", "2028-12"))
    tab = group.lead.open_tab("/editions/{group.basalt}/preview?until=2028-12")
    expect tab.texts(css(".figure")) == ["6", "1", "22"] and rows_of(tab).is_empty()
    expect tab.texts(css(".version-lane:has(.care-opened) > a")) == ["python 3.10"]
  })
}

test "an extension is refused if the pledges that it calls on aren't those that the lead was shown"
    with scenarios {
  play(() => {
    (group, bo) = (set_up(), joined("Bo"))
    anns = group.ann.send(pledge(group.openssl, "2028-07", "2028-12"))
    _ = bo.send(pledge(group.openssl, "2028-07", "2028-12"))
    group.lead.send(new_promise(group.lead, group.chert, "2028-06"))

    // No gap opens either way, but Bo would now be on his own.
    extending = new_promise(group.lead, group.chert, "2028-12")
    group.ann.send(Server.pledges.withdraw(anns))
    expect group.lead.send(extending) fails e and e.message.starts_with("The plan has changed")

    // It's the same pledge under a new name.
    again = new_promise(group.lead, group.chert, "2028-12")
    _ = bo.send(Server.account.rename(Edit.of("Bo", "Bodil")))
    group.lead.send(again)
  })
}
