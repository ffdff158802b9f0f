import calls { Seen }
import tasks
import test_tabs { BrowserTab, css }
import server/scenarios { anonymous, becomes_true, kill, start, wait }
import ../share/coverage
import ../share/months { month }
import ../share/plan { VersionDetails }
import ../share/spans { span }
import ./main { play }
import ./people
import ./scenes {
  has_label, id_of, invited, joined, lead_in, new_promise, place_of, pledge, rows_of, set_up,
  signed_in,
}
import ./versions

test "a pledge has to lie within the months that are left to carry" with scenarios {
  play(() => {
    group = set_up()
    outside = "We only carry openssl 3.0 alone in Oct 2027 – Dec 2028."
    expect group.ann.send(pledge(group.openssl, "2027-09", "2027-12")) fails e
      and e.message == outside
    expect group.ann.send(pledge(group.openssl, "2028-01", "2029-01")) fails e
      and e.message == outside
    expect group.ann.send(pledge(group.openssl, "2028-02", "2028-01")) fails e
      and e.message == "A pledge can't end before it begins."
    expect group.ann.send(pledge(group.python, "2027-02", "2027-06")) fails e
      and e.message == "Feb 2027 has already passed."
    expect group.ann.send(pledge(group.nginx, "2029-04", "2029-04")) fails e
      and e.message == "We don't carry nginx 1.26 alone in any month."

    _ = group.ann.send(pledge(group.openssl, "2027-10", "2028-12"))
    _ = group.ann.send(pledge(group.python, "2027-03", "2027-03"))
  })
}

test "two people may pledge the same month, but one can't do it twice, even at once"
    with scenarios {
  play(() => {
    group = set_up()
    senders = [copy group.ann, copy group.ann, joined("Bo")]
    simulate(only: [], () => {
      _ = tasks.map_index(3, i => senders[i].post_call(pledge(group.openssl, "2028-01", "2028-06")))
      version = group.version(group.openssl)
      expect version.pledges.map(it => it.maintainer).sorted() == ["Ann", "Bo"]
      expect coverage.load(version, month("2027-03")).pledged() == 6
    })
  })
}

test "only a maintainer can pledge, and only they can withdraw it" with scenarios {
  play(() => {
    (group, (observer, _)) = (set_up(), invited("olga", :observer))
    making = pledge(group.openssl, "2028-01", "2028-06")
    withdrawing = Server.pledges.withdraw(group.ann.send(making))
    for other in [copy group.lead, observer] {
      expect other.send(making) fails e and e.kind is :forbidden
      expect other.send(withdrawing) fails e and e.kind is :forbidden
    }

    expect anonymous().send(withdrawing) fails e and e.kind is :signed_out
    expect joined("bo").send(withdrawing) fails e and e.message == "That isn't your pledge."
    group.ann.send(withdrawing)
    expect group.version(group.openssl).pledges.is_empty()
    expect group.ann.send(withdrawing) fails e and e.message == "That pledge has been withdrawn."
  })
}

test "a pledge can't be undone by removing its version" with scenarios {
  play(() => {
    group = set_up()
    seen = Seen.of(group.version(group.openssl).details())
    _ = group.ann.send(pledge(group.openssl, "2028-01", "2028-06"))
    expect group.lead.send(Server.versions.remove(group.openssl.id, seen)) fails e
      and e.message.starts_with("openssl 3.0 has pledges")
  })
}

test "a pledge can't be moved to other software by renaming its version" with scenarios {
  play(() => {
    (group, bo) = (set_up(), joined("Bo"))
    seen = group.version(group.python).details()
    pledge_id = group.ann.send(pledge(group.python, "2027-03", "2028-06"))
    other =
      each(VersionDetails { ..seen, number: "3.12" }, VersionDetails { ..seen, package: "ruby" })
    renaming = group.editing(group.python, it => { it = other })
    for editor in [copy bo, copy group.lead] {
      expect editor.send(renaming) fails e and e.message.starts_with("python 3.10 has pledges")
    }

    group.ann.send(Server.pledges.withdraw(pledge_id))
    expect bo.send(renaming) == other
  })
}

test "of a pledge and a new name for its version that are sent at once, just one succeeds"
    with scenarios {
  play(() => {
    (group, bo) = (set_up(), joined("Bo"))
    renaming = group.editing(group.python, it => { it.number = "2.7" })
    simulate(only: [], () => {
      replies = tasks.map_index(2, i => if i == 0 {
        group.ann.post_call(pledge(group.python, "2027-03", "2027-06"))
      } else {
        bo.post_call(renaming)
      })

      expect replies.count(reply => reply.status() == 200) == 1
      python = group.version(group.python)
      expect python.pledges.is_empty() == (python.number == "2.7")
    })
  })
}

test "a version that has a pledge can still be given other capitals" with scenarios {
  play(() => {
    group = set_up()
    _ = group.ann.send(pledge(group.openssl, "2028-01", "2028-06"))
    tidied = VersionDetails { ..group.version(group.openssl).details(), package: "OpenSSL" }
    expect group.lead.send(group.editing(group.openssl, it => { it = tidied })) == tidied
  })
}

test "a new upstream date leaves a pledge as it was made" with scenarios {
  play(() => {
    group = set_up()
    _ = group.ann.send(pledge(group.openssl, "2027-10", "2028-12"))
    _ = group.lead.send(group.editing(group.openssl, it => {
      it.upstream_until = month("2027-06")
    }))

    expect coverage.gaps(group.version(group.openssl), month("2027-03"))
      == [span("2027-07", "2027-09")]
  })
}

test "withdrawing a pledge keeps the months that have passed" with scenarios {
  play(() => {
    group = set_up()
    over = group.ann.send(pledge(group.python, "2027-03", "2027-03"))
    begun = group.ann.send(pledge(group.python, "2027-04", "2027-12"))
    kill()
    wait(24h * 100)  // It's now June.
    start([])

    ann = signed_in("ann")
    expect ann.send(Server.pledges.withdraw(over)) fails e
      and e.message == "That pledge is already over."
    ann.send(Server.pledges.withdraw(begun))
    expect ann.send(Server.plans.version(group.python.id)).version.pledges.map(it => it.span)
      == [span("2027-03", "2027-03"), span("2027-04", "2027-05")]
  })
}

test "a pledge is saved once, even if the server crashes or its disk fails" with scenarios {
  play(() => {
    group = set_up()
    same_call = group.ann.with_header("idempotency-key", "first-pledge")
    _ = simulate(() => same_call.post_call(pledge(group.openssl, "2028-01", "2028-06")))
    _ = same_call.send(pledge(group.openssl, "2028-01", "2028-06"))
    expect group.version(group.openssl).pledges.size == 1
  })
}

test "the pledges of a maintainer who has left cover nothing until they're back" with scenarios {
  play(() => {
    (group, whole) = (set_up(), span("2027-03", "2028-06"))
    _ = group.ann.send(pledge(group.python, "2027-03", "2028-06"))
    (leaving, returning) = each(
      (
        Server.people.set_disabled(group.ann_id, true),
        Server.people.set_disabled(group.ann_id, false),
      ),
      (
        Server.people.set_role(group.ann_id, :observer),
        Server.people.set_role(group.ann_id, :maintainer),
      ),
    )

    group.lead.send(leaving)
    expect coverage.gaps(group.version(group.python), whole.first) == [whole]
    expect group.version(group.python).pledges.map(it => it.span) == [whole]
    group.lead.send(returning)
    expect coverage.gaps(group.version(group.python), whole.first).is_empty()
  })
}

test "a lapse keeps the months that were served, and lasts until both of its causes are gone"
    with scenarios {
  play(() => {
    (group, march) = (set_up(), month("2027-03"))
    _ = group.ann.send(pledge(group.python, "2027-03", "2028-06"))
    for change in [
      Server.people.set_disabled(group.ann_id, true),
      Server.people.set_role(group.ann_id, :lead),
      Server.people.set_disabled(group.ann_id, false),
    ] {
      kill()
      wait(24h * 100)  // It's June the first time.
      start([])

      lead = signed_in("lead")
      lead.send(change)
      python = lead.send(Server.plans.version(group.python.id)).version
      expect coverage.gaps(python, march) == [span("2027-06", "2028-06")]
    }
  })
}

test "the pledges of someone who was first invited in another role count" with scenarios {
  play(() => {
    group = set_up()
    group.lead.send(Server.people.invite("bo", "bo@example.com", :maintainer))
    group.lead.send(Server.people.set_role(id_of(group.lead, "bo"), :observer))
    wait(1h)
    _ = joined("bo").send(pledge(group.python, "2027-03", "2028-06"))
    expect coverage.gaps(group.version(group.python), month("2027-03")).is_empty()
  })
}

test "a pledge that's made just as its maker leaves hides no gap" with scenarios {
  play(() => {
    (group, whole) = (set_up(), span("2027-03", "2028-06"))
    leaving = each(
      Server.people.set_disabled(group.ann_id, true),
      Server.people.set_role(group.ann_id, :lead),
    )
    simulate(only: [], () => {
      replies = tasks.map_index(2, i => if i == 0 {
        group.ann.post_call(pledge(group.python, "2027-03", "2028-06"))
      } else {
        group.lead.post_call(leaving)
      })

      python = group.version(group.python)
      expect replies[1].status() == 200 and python.pledges.size == Int(replies[0].status() == 200)
      expect coverage.gaps(python, whole.first) == [whole]
    })
  })
}

// ## Through the page

test "a maintainer picks months in the calendar, pledges them, and withdraws"
    with scenarios, test_tabs {
  play(() => {
    group = set_up()
    _ = joined("Bo").send(pledge(group.openssl, "2028-03", "2028-08"))
    tab = group.ann.open_tab("/packages/{group.openssl.id}")
    tab.click("Apr 2028: Pledged by Bo")
    tab.click("Dec 2027: Gap")
    expect tab.is_visible("You'd cover 5 months: 3 in gaps, and 2 beside someone else.")
    tab.click("Pledge these months")

    expect tab.texts(css(".figure")) == ["Sep 2027", "15", "9", "6"]
    expect tab.is_visible("60% of those months") and tab.value("From") == ""
    expect tab.texts(css(".gaps span")) == ["Oct 2027 – Nov 2027", "Sep 2028 – Dec 2028"]
    expect tab.texts(css(".pledge")) == ["Ann · Dec 2027 – Apr 2028", "Bo · Mar 2028 – Aug 2028"]
    expect tab.texts(css(".month.care-mine")) == ["Dec", "Jan", "Feb", "Mar", "Apr"]
    expect tab.texts(css(".month.care-pledged")) == ["May", "Jun", "Jul", "Aug"]
    expect tab.count(css(".month.care-upstream")) == 9 and tab.count(css(".month.care-gap")) == 6
    expect tab.count(css(".pledges button")) == 1 and not tab.is_visible("Remove")

    tab.click("Withdraw openssl 3.0, Dec 2027 – Apr 2028")
    tab.click("Withdraw it")
    expect tab.texts(css(".gaps span")) == ["Oct 2027 – Feb 2028", "Sep 2028 – Dec 2028"]
  })
}

test "a gap is pledged once, whatever the network does" with scenarios, test_tabs {
  play(() => {
    group = set_up()
    tab = group.ann.open_tab("/packages/{group.python.id}")
    expect tab.is_disabled("Feb 2027: Gap") and tab.is_disabled("Jul 2028: Not promised")
    tab.click("Pick Mar 2027 – Jun 2028")
    tab.set_network(each(:lost_request(1), :lost_reply(1), :repeat(5s)))
    tab.click("Pledge these months")
    wait(45s)
    expect tab.texts(css(".pledge")) == ["Ann · Mar 2027 – Jun 2028"]
    expect tab.is_visible("There are none ahead.") and tab.count(css(".form-error")) == 0
    tab.click("Packages")
    expect tab.texts(css("td .status")) == ["Nothing to carry", "Gap ahead", "Fully pledged"]
  })
}

test "a pledge that's overtaken by a new upstream date is refused, with the reason"
    with scenarios, test_tabs {
  play(() => {
    group = set_up()
    _ = joined("Bo").send(pledge(group.openssl, "2027-10", "2028-03"))
    tab = group.ann.open_tab("/packages/{group.openssl.id}")
    tab.type("From", "2027-10")
    tab.type("Through", "2028-12")
    tab.set_network(:late_request(2s))
    tab.click("Pledge these months")

    _ = group.lead.send(group.editing(group.openssl, it => {
      it.upstream_until = month("2027-11")
    }))

    expect becomes_true(
      20s,
      () => tab.is_visible("2 spare months: still pledged, and will count if needed again"),
    )
    expect tab.texts(css(".form-error"))
      == ["We only carry openssl 3.0 alone in Dec 2027 – Dec 2028."]
    expect tab.value("From") == "2027-10"
  })
}

test "a pledge that's overtaken by a new name for its version is refused, with both names"
    with scenarios, test_tabs {
  play(() => {
    (group, bo) = (set_up(), joined("Bo"))
    tab = group.ann.open_tab("/packages/{group.python.id}")
    tab.type("From", "2027-03")
    tab.type("Through", "2027-06")
    tab.set_network(:late_request(2s))
    tab.click("Pledge these months")
    _ = bo.send(group.editing(group.python, it => { it.number = "2.7" }))
    wait(20s)
    expect group.version(group.python).pledges.is_empty()
    expect tab.texts(css(".form-error"))
      == ["python 3.10 has been renamed to python 2.7, so your pledge wasn't saved."]
    tab.click("Timeline")
    expect tab.texts(css(".figure")) == ["31", "0", "31", "Now"]
  })
}

test "someone who is no longer a maintainer sees their pledge as lapsed, and has no buttons"
    with scenarios, test_tabs {
  play(() => {
    group = set_up()
    _ = group.ann.send(pledge(group.openssl, "2028-03", "2028-08"))
    group.lead.send(Server.people.set_role(group.ann_id, :observer))
    tab = signed_in("ann").open_tab("/packages/{group.openssl.id}")
    expect tab.is_visible("Lapsed in Mar 2027")
    expect tab.texts(css(".figure")) == ["Sep 2027", "15", "0", "15"]
    expect tab.count(css("main button:not([disabled])")) == 0
  })
}

test "the list of pledges begins with your own, and shows how many each person covers at once"
    with scenarios, test_tabs {
  play(() => {
    (group, bo) = (set_up(), joined("Bo"))
    expect bo.open_tab("/pledges").has_text(css(".empty"), "Nobody has pledged yet.")
    _ = group.ann.send(pledge(group.openssl, "2028-07", "2028-12"))
    _ = bo.send(pledge(group.openssl, "2027-10", "2028-03"))
    _ = bo.send(pledge(group.python, "2027-07", "2027-12"))
    group.lead.send(new_promise(group.lead, group.chert, "2028-10"))

    tab = bo.open_tab("/pledges")
    expect tab.texts(css(".workload-lane .bar")) == ["1", "2", "1", "1"]
    expect place_of(tab, "Bo: 2 versions in Oct 2027 – Dec 2027").contains("left:37.5%;width:12.5%")
    expect tab.texts(css(".lane-figure")) == ["12", "4"]
    expect rows_of(tab) == [
      "python 3.10 | Bo | Jul 2027 | Dec 2027 | 6 |  | Withdraw",
      "openssl 3.0 | Bo | Oct 2027 | Mar 2028 | 6 |  | Withdraw",
      "openssl 3.0 | Ann | Jul 2028 | Dec 2028 | 4 | 2 spare months: still pledged, and will count if needed again | ",
    ]
  })
}

test "a pledge that's over, lapsed or spare adds nothing to a workload" with scenarios, test_tabs {
  play(() => {
    (group, bo) = (set_up(), joined("Bo"))
    _ = group.ann.send(pledge(group.python, "2027-03", "2028-06"))
    _ = bo.send(pledge(group.python, "2027-03", "2027-04"))
    _ = bo.send(pledge(group.python, "2027-05", "2027-08"))
    _ = bo.send(pledge(group.openssl, "2028-07", "2028-12"))
    group.lead.send(new_promise(group.lead, group.chert, "2028-06"))
    group.lead.send(Server.people.set_disabled(group.ann_id, true))
    kill()
    wait(24h * 100)  // It's now June.
    start([])

    tab = signed_in("lead").open_tab("/pledges")
    expect tab.texts(css(".lane-figure")) == ["3"]
    expect rows_of(tab) == [
      "python 3.10 | Ann | Mar 2027 | Jun 2028 | 0 | Lapsed in Mar 2027 | ",
      "python 3.10 | Bo | Mar 2027 | Apr 2027 | 0 | Over | ",
      "python 3.10 | Bo | May 2027 | Aug 2027 | 3 |  | ",
      "openssl 3.0 | Bo | Jul 2028 | Dec 2028 | 0 | 6 spare months: still pledged, and will count if needed again | ",
    ]
  })
}

test "the search for a pledge finds its first and last months as they're shown"
    with scenarios, test_tabs {
  play(() => {
    group = set_up()
    _ = group.ann.send(pledge(group.python, "2027-03", "2027-08"))
    _ = group.ann.send(pledge(group.openssl, "2028-01", "2028-06"))
    tab = group.ann.open_tab("/pledges")
    tab.type("Search", each("Jan 2028", "Jun 2028"))
    wait(2s)
    expect tab.texts(css("tbody a")) == ["openssl 3.0"]
  })
}

// ## Absences

// The calendar's months that are drawn as `care`, from January 2026 on.
fn months_drawn(tab: BrowserTab, care: Str) -> Text {
  tab.texts(css(".month.care-{care}")).join(" ")
}

test "the months in which a maintainer was away stay gaps once they're back"
    with scenarios, test_tabs {
  play(() => {
    group = set_up()
    _ = group.ann.send(pledge(group.python, "2027-03", "2028-06"))
    group.lead.send(Server.people.set_role(group.ann_id, :observer))
    lead_in("2027-06").send(Server.people.set_role(group.ann_id, :maintainer))
    lead_in("2027-09").send(Server.people.set_disabled(group.ann_id, true))
    lead_in("2027-11").send(Server.people.set_disabled(group.ann_id, false))
    _ = lead_in("2027-12")
    if each(false, true) {
      kill()
      start([])
    }

    // She pledged from March, so November to February were gaps anyway.
    tab = signed_in("ann").open_tab("/packages/{group.python.id}")
    expect months_drawn(tab, "gap") == "Nov Dec Jan Feb Mar Apr May Sep Oct"
    expect months_drawn(tab, "mine") == "Jun Jul Aug Nov Dec Jan Feb Mar Apr May Jun"
    expect tab.texts(css(".figure")) == ["Oct 2026", "7", "7", "0"]

    for chart in ["/", "/editions/{group.basalt}/preview?until=2028-09"] {
      tab.visit("{chart}")
      expect tab.count(css(".bar.care-mine")) == 2
      expect has_label(tab, "Ann: Jun 2027 – Aug 2027")
        and has_label(tab, "Ann: Nov 2027 – Jun 2028")
      expect has_label(tab, "Gap: Nov 2026 – May 2027")
        and has_label(tab, "Gap: Sep 2027 – Oct 2027")
    }

    tab.click("Timeline")
    expect has_label(tab, "May 2027: 1 alone, 1 in gaps")
      and has_label(tab, "Jun 2027: 1 alone, 0 in gaps")
    tab.click("Pledges")
    expect has_label(tab, "Ann: 1 version in Dec 2027 – Jun 2028")
      and tab.texts(css(".lane-figure")) == ["7"]

    tab.visit("/packages/{group.python.id}")
    tab.click("Withdraw python 3.10, Mar 2027 – Jun 2028")
    tab.click("Withdraw it")
    expect months_drawn(tab, "mine") == "Jun Jul Aug Nov"
  })
}

test "a month goes by who was working at its end, and someone else's pledge still covers it"
    with scenarios, test_tabs {
  play(() => {
    group = set_up()
    _ = group.ann.send(pledge(group.python, "2027-03", "2028-06"))
    _ = joined("Bo").send(pledge(group.python, "2027-05", "2027-05"))
    group.lead.send(Server.people.set_disabled(group.ann_id, true))
    lead_in("2027-03").send(Server.people.set_disabled(group.ann_id, false))
    lead_in("2027-04").send(Server.people.set_disabled(group.ann_id, true))
    lead = lead_in("2027-06")
    lead.send(Server.people.set_disabled(group.ann_id, false))

    tab = lead.open_tab("/packages/{group.python.id}")
    for label in [
      "Mar 2027: Pledged by Ann",
      "Apr 2027: Gap",
      "May 2027: Pledged by Bo",
      "Jun 2027: Pledged by Ann",
    ] {
      expect has_label(tab, label)
    }
  })
}
