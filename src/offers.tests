import calls { Edit, Seen }
import tasks
import test_tabs { BrowserTab, css }
import server/scenarios { TestClient, anonymous, checkpoint, wait }
import ../share/months { month }
import ../share/preview { Preview }
import ./main { play }
import ./pasted_lists
import ./people
import ./scenes {
  Group, additions, all_offers, all_pledges, deeds, dropping, figures, has_label, invited, joined,
  lead_in, list_version, moving, new_promise, offer, pledge, propose, proposed, rows_of, set_up,
  signed_in, three_offers, with_offers,
}
import ./versions

test "offers are saved and recorded, and change no pledge or figure" with scenarios {
  play(() => {
    (group, _, anns) = with_offers()
    expect all_offers(group.lead) == three_offers
    expect all_pledges(group.lead).is_empty() and figures(group.lead) == (31, 0, 31)

    group.ann.send(Server.offers.withdraw(anns))
    expect all_offers(group.lead) == [three_offers[0], three_offers[2]]
    expect deeds(group.lead)[..4] == [
      "Ann withdrew an offer of python 3.10 for Jul 2028 – Mar 2029, made for Basalt's proposal",
      "Bo offered openssl 3.0 for Jan 2029 – Mar 2029, if Basalt is extended",
      "Bo offered python 3.10 for Jan 2029 – Mar 2029, if Basalt is extended",
      "Ann offered python 3.10 for Jul 2028 – Mar 2029, if Basalt is extended",
    ]
  })
}

test "an offer that's refused names its version, and none of the others is made" with scenarios {
  play(() => {
    (group, _, _) = with_offers()
    (python, openssl, nginx) = (group.python, group.openssl, group.nginx)
    zlib = list_version(group.ann, "zlib 1.3", "2027-01", [])
    before = (group.lead.send(Server.plans.current()), deeds(group.lead))
    refusals: List<(List<Picked>, Text, Text, Text)> = [
      (
        [openssl],
        "2028-12",
        "2029-01",
        "The proposal only adds openssl 3.0 in Jan 2029 – Jun 2029.",
      ),
      (
        [python],
        "2029-07",
        "2029-07",
        "The proposal only adds python 3.10 in Jul 2028 – Jun 2029.",
      ),
      (
        [python],
        "2029-03",
        "2029-04",
        "You've already offered python 3.10 for Jul 2028 – Mar 2029.",
      ),
      (
        [openssl, nginx],
        "2029-01",
        "2029-06",
        "The proposal only adds nginx 1.26 in Apr 2029 – Jun 2029.",
      ),
      ([nginx, nginx], "2029-04", "2029-04", "You've already offered nginx 1.26 for Apr 2029."),
      ([nginx, zlib], "2029-04", "2029-04", "The proposal adds no month of zlib 1.3."),
      ([nginx], "2029-05", "2029-04", "An offer can't end before it begins."),
      ([], "2029-04", "2029-04", "Tick the versions that you're offering."),
    ]
    for (ticked, first, last, reason) in refusals {
      expect group.ann.send(offer(group.basalt, ticked, first, last)) fails e
        and e.message == reason
    }

    expect group.ann.send(offer(group.chert, [openssl], "2029-01", "2029-01")) fails e
      and e.message == "That proposal has ended."
    expect (group.lead.send(Server.plans.current()), deeds(group.lead)) == before
  })
}

test "nobody offers their own spare month, though they may offer a month for two proposals"
    with scenarios {
  play(() => {
    (group, bo) = (set_up(), joined("Bo"))
    _ = group.ann.send(pledge(group.openssl, "2028-12", "2028-12"))
    group.lead.send(new_promise(group.lead, group.chert, "2028-06"))
    for edition_id in [copy group.basalt, copy group.chert] {
      group.lead.send(propose(edition_id, "2029-06"))
      offering_both = offer(edition_id, [group.openssl], "2028-12", "2029-01")
      expect group.ann.send(offering_both) fails e
        and e.message == "You've already pledged openssl 3.0 for Dec 2028."
      _ = bo.send(offering_both)
    }
  })
}

test "only a maintainer can offer, and only they can withdraw it" with scenarios {
  play(() => {
    ((group, bo, anns), (observer, _)) = (with_offers(), invited("olga", :observer))
    (making, withdrawing) =
      (offer(group.basalt, [group.nginx], "2029-04", "2029-06"), Server.offers.withdraw(anns))
    for other in [copy group.lead, observer] {
      expect other.send(making) fails e and e.kind is :forbidden
      expect other.send(withdrawing) fails e and e.kind is :forbidden
    }

    expect anonymous().send(withdrawing) fails e and e.kind is :signed_out
    expect bo.send(withdrawing) fails e and e.message == "That isn't your offer."
    expect all_offers(bo) == three_offers
  })
}

test "someone who is no longer a maintainer can't withdraw their offer until they're back"
    with scenarios {
  play(() => {
    (group, _, anns) = with_offers()
    withdrawing = Server.offers.withdraw(anns)
    group.lead.send(Server.people.set_role(group.ann_id, each(:observer, :lead)))
    expect signed_in("ann").send(withdrawing) fails e and e.kind is :forbidden
    expect all_offers(group.lead) == three_offers

    group.lead.send(Server.people.set_role(group.ann_id, :maintainer))
    signed_in("ann").send(withdrawing)
    expect all_offers(group.lead) == [three_offers[0], three_offers[2]]
  })
}

test "two people may offer the same month, but one can't do it twice, even at once" with scenarios {
  play(() => {
    (group, bo, _) = with_offers()
    senders = [copy group.ann, copy group.ann, bo]
    making = offer(group.basalt, [group.nginx], "2029-04", "2029-06")
    simulate(only: [], () => {
      _ = tasks.map_index(3, i => senders[i].post_call(making))
      expect group.version(group.nginx).offers.map(it => it.maintainer).sorted() == ["Ann", "Bo"]
    })
  })
}

test "a version that has an offer can't be renamed or removed" with scenarios {
  play(() => {
    (group, bo, _) = with_offers()
    renaming = group.editing(group.python, it => { it.number = "3.12" })
    removing =
      Server.versions.remove(group.python.id, Seen.of(group.version(group.python).details()))
    for editor in [copy group.ann, bo, copy group.lead] {
      expect editor.send(renaming) fails e and e.message.starts_with("python 3.10 has offers")
      expect editor.send(removing) fails e and e.message.starts_with("python 3.10 has offers")
    }

    group.lead.send(dropping(group.lead, group.basalt))
    group.lead.send(removing)
  })
}

test "an offer counts only while its maker is a working maintainer" with scenarios {
  play(() => {
    (group, _, _) = with_offers()
    group.lead.send(Server.people.set_role(group.ann_id, :observer))
    expect group.version(group.python).offers.map(it => it.counts) == [false, true]
    group.lead.send(Server.people.set_role(group.ann_id, :maintainer))
    expect group.version(group.python).offers.map(it => it.counts) == [true, true]
    expect deeds(group.lead)[..2] == [
      "Release lead made Ann a maintainer again, so their offers count",
      "Release lead ended Ann's time as a maintainer, so their offers have lapsed",
    ]
  })
}

test "someone's pledges and offers lapse together, and count again together" with scenarios {
  play(() => {
    group = set_up()
    group.lead.send(propose(group.basalt, "2029-06"))
    _ = group.ann.send(pledge(group.python, "2027-03", "2027-06"))
    _ = group.ann.send(offer(group.basalt, [group.nginx], "2029-04", "2029-06"))
    group.lead.send(Server.people.set_disabled(group.ann_id, true))
    expect figures(group.lead) == (31, 0, 31)
    group.lead.send(Server.people.set_disabled(group.ann_id, false))
    expect figures(group.lead) == (31, 4, 27)
    expect deeds(group.lead)[..2] == [
      "Release lead made Ann a maintainer again, so their pledges and offers count",
      "Release lead ended Ann's time as a maintainer, so their pledges and offers have lapsed",
    ]
  })
}

test "moving a proposal changes no offer, even one that it no longer reaches" with scenarios {
  play(() => {
    (group, _, _) = with_offers()
    _ = group.lead.send(moving(group.basalt, "2029-06", each("2028-07", "2029-12")))
    expect all_offers(group.lead) == three_offers
  })
}

// ## Going ahead

// The months that the preview opens and closes, and how many offers it takes up.
fn previewed(reader: TestClient, edition_id: Str, until: Str) -> (Int, Int, Int) {
  found = reader.send(Server.plans.edition(edition_id))
  shown = Preview(found.current, found.edition, month(until))
  (shown.months_opened(), shown.months_closed(), shown.take_ups.size)
}

test "an extension takes up the offered months that it reaches, and the rest bind nobody"
    with scenarios {
  play(() => {
    (group, _, _) = with_offers()
    expect previewed(group.lead, group.basalt, "2029-06") == (9, 0, 3)
    expect previewed(group.lead, group.basalt, "2028-06") == (0, 0, 0)
    _ = group.ann.send(pledge(group.python, "2028-01", "2028-06"))
    group.lead.send(new_promise(group.lead, group.basalt, "2029-02"))
    expect all_pledges(group.lead) == [
      "Bo: openssl, Jan 2029 – Feb 2029",
      "Ann: python, Jan 2028 – Jun 2028",
      "Ann: python, Jul 2028 – Feb 2029",
      "Bo: python, Jan 2029 – Feb 2029",
    ]
    expect group.version(group.python).pledges.map(it => it.note) == ["", "On weekdays", ""]
    expect figures(group.lead) == (41, 16, 25)
    expect proposed(group.lead).is_empty() and all_offers(group.lead).is_empty()
    expect deeds(group.lead)[..4] == [
      "Release lead took up Bo's offer, which pledges python 3.10 for Jan 2029 – Feb 2029",
      "Release lead took up Ann's offer, which pledges python 3.10 for Jul 2028 – Feb 2029",
      "Release lead took up Bo's offer, which pledges openssl 3.0 for Jan 2029 – Feb 2029",
      "Release lead extended Basalt from Jun 2028 to Feb 2029, which ended its proposal, with 3 offers",
    ]

    found = group.lead.send(Server.plans.edition(group.basalt))
    next = Preview(found.current, found.edition, month("2029-03"))
    expect next.months_opened() == 2 and next.call_ups.is_empty() and next.take_ups.is_empty()
  })
}

test "an extension is refused if an offer is withdrawn or lapses after the preview" with scenarios {
  play(() => {
    (group, _, anns) = with_offers()
    extending = new_promise(group.lead, group.basalt, "2029-06")
    if each(true, false) {
      group.ann.send(Server.offers.withdraw(anns))
    } else {
      group.lead.send(Server.people.set_disabled(group.ann_id, true))
    }

    expect group.lead.send(extending) fails e and e.message.starts_with("The plan has changed")
    expect previewed(group.lead, group.basalt, "2029-06") == (15, 0, 2)
    group.lead.send(new_promise(group.lead, group.basalt, "2029-06"))
    group.lead.send(Server.people.set_disabled(group.ann_id, false))
    expect all_pledges(group.lead) == [three_offers[0], three_offers[2]]
    expect all_offers(group.lead).is_empty()
  })
}

test "an extension is refused if it would take up a new offer, even one that changes no gap"
    with scenarios {
  play(() => {
    (group, bo, _) = with_offers()
    extending = new_promise(group.lead, group.basalt, "2029-03")
    _ = bo.send(offer(group.basalt, [group.python], "2028-07", "2028-07"))
    expect group.lead.send(extending) fails e and e.message.starts_with("The plan has changed")

    // Neither of these changes what it would take up.
    again = new_promise(group.lead, group.basalt, "2029-03")
    _ = bo.send(offer(group.basalt, [group.nginx], "2029-04", "2029-06"))
    _ = group.lead.send(moving(group.basalt, "2029-06", "2028-07"))
    group.lead.send(again)
    expect all_pledges(group.lead).size == 4 and all_offers(group.lead).is_empty()
  })
}

test "of an extension and a withdrawal that are sent at once, just one succeeds" with scenarios {
  play(() => {
    (group, _, anns) = with_offers()
    extending = new_promise(group.lead, group.basalt, "2029-06")
    simulate(only: [], () => {
      replies = tasks.map_index(2, i => if i == 0 {
        group.lead.post_call(extending)
      } else {
        group.ann.post_call(Server.offers.withdraw(anns))
      })

      is_extended = replies[0].status() == 200
      expect (replies[1].status() == 200) == not is_extended
      expect all_pledges(group.lead) == if is_extended { three_offers } else { [] }
    })
  })
}

test "offers are taken up once, even if the server crashes or its disk fails" with scenarios {
  play(() => {
    (group, _, _) = with_offers()
    extending = new_promise(group.lead, group.basalt, "2029-06")
    same_call = group.lead.with_header("idempotency-key", "extension")
    _ = simulate(() => same_call.post_call(extending))
    same_call.send(extending)
    expect all_pledges(group.lead) == three_offers and all_offers(group.lead).is_empty()
  })
}

test "an offer is taken up around its maker's pledge, and closes gaps that another edition opened"
    with scenarios {
  play(() => {
    (group, bo, _) = with_offers()
    expect previewed(group.lead, group.chert, "2029-06") == (6, 0, 0)
    group.lead.send(new_promise(group.lead, group.chert, "2029-06"))
    expect all_pledges(group.lead).is_empty() and figures(group.lead).2 == 37
    expect previewed(group.lead, group.basalt, "2029-06") == (6, 3, 3)

    _ = bo.send(pledge(group.openssl, "2029-02", "2029-02"))
    group.lead.send(new_promise(group.lead, group.basalt, "2029-06"))
    expect all_pledges(group.lead)[..3]
      == ["Bo: openssl, Jan 2029", "Bo: openssl, Feb 2029", "Bo: openssl, Mar 2029"]
    expect all_pledges(group.lead).size == 5 and figures(group.lead).2 == 40
  })
}

test "an offer's months that have passed aren't taken up" with scenarios, test_tabs {
  play(() => {
    (group, _, _) = with_offers()
    lead = lead_in("2028-09")
    lead.send(new_promise(lead, group.basalt, "2029-06"))
    expect all_pledges(lead)[1] == "Ann: python, Sep 2028 – Mar 2029"

    tab = lead.open_tab("/packages/{group.python.id}")
    for label in ["Jul 2028: Gap", "Aug 2028: Gap", "Sep 2028: Pledged by Ann"] {
      expect has_label(tab, label)
    }
  })
}

test "offered months aren't taken up if upstream now fixes them, or their version has left the edition"
    with scenarios {
  play(() => {
    (group, _, _) = with_offers()
    _ = group.lead.send(group.editing(group.python, it => { it.upstream_until = month("2028-09") }))
    _ = group.lead.send(group.editing(group.openssl, it => { it.edition_ids = [group.chert] }))
    _ = group.lead.send(moving(group.basalt, "2029-06", "2029-12"))
    expect all_offers(group.lead) == three_offers

    group.lead.send(new_promise(group.lead, group.basalt, "2029-12"))
    expect all_pledges(group.lead)
      == ["Ann: python, Oct 2028 – Mar 2029", "Bo: python, Jan 2029 – Mar 2029"]
  })
}

test "nothing about proposals or offers is mailed" with scenarios {
  play(() => {
    (group, since) = (set_up(), checkpoint())
    group.lead.send(propose(group.basalt, "2029-06"))
    _ = group.ann.send(offer(group.basalt, [group.python], "2028-07", "2029-03"))
    group.lead.send(new_promise(group.lead, group.basalt, "2029-06"))
    wait(1h)
    expect since.outgoing_calls("MAIL ann@example.com").is_empty()
    expect since.outgoing_calls("MAIL lead@example.com").is_empty()
  })
}

// ## Through the page

fn tick(tab: BrowserTab, title: Str) { tab.click("Select {title}") }

test "a maintainer ticks several versions, and offers one stretch for all or for none"
    with scenarios, test_tabs {
  play(() => {
    group = set_up()
    group.lead.send(propose(group.basalt, "2029-06"))
    tab = group.ann.open_tab("/editions/{group.basalt}/proposal")
    tab.type("From", "2029-01")
    tab.type("Through", "2029-03")
    tab.type("Your note", "On weekdays")
    tab.click("Offer these months")
    expect tab.texts(css(".form-error")) == ["Tick the versions that you're offering."]

    for title in ["python 3.10", "openssl 3.0", "nginx 1.26"] { tick(tab, title) }
    tab.click("Offer these months")
    expect tab.texts(css(".form-error"))
      == ["The proposal only adds nginx 1.26 in Apr 2029 – Jun 2029."]
    expect all_offers(group.lead).is_empty()

    tick(tab, "nginx 1.26")
    expect tab.texts(css(".ticked")) == ["You're offering python 3.10, openssl 3.0."]
    tab.set_network(each(:ok, :lost_reply(1)))
    tab.click("Offer these months")
    wait(45s)
    expect additions(tab)
      == ["nginx 1.26: 3 0 0 3", "openssl 3.0: 6 0 3 3", "python 3.10: 12 0 3 9"]
    expect rows_of(tab, ".offers") == [
      "openssl 3.0 | Ann | Basalt | Jan 2029 – Mar 2029 | On weekdays | Withdraw",
      "python 3.10 | Ann | Basalt | Jan 2029 – Mar 2029 | On weekdays | Withdraw",
    ]
    expect tab.value("From") == "" and tab.has_text(css(".ticked"), "Tick one or more")
  })
}

test "the offer form names up to five ticked versions, and counts any more"
    with scenarios, test_tabs {
  play(() => {
    (group, list) = (set_up(), "zlib 1.3 2026-01\nxz 5.6 2026-01\nvim 9.1 2026-01")
    _ = group.ann.send(Server.pasted_lists.add(group.basalt, list))
    group.lead.send(propose(group.basalt, "2029-06"))
    tab = group.ann.open_tab("/editions/{group.basalt}/proposal")
    five = ["nginx 1.26", "openssl 3.0", "python 3.10", "vim 9.1", "xz 5.6"]
    for title in five { tick(tab, title) }
    expect tab.texts(css(".ticked")) == ["You're offering {five.join(", ")}."]
    tick(tab, "zlib 1.3")
    expect tab.texts(css(".ticked")) == ["You're offering 6 versions."]

    tab.type("From", "2029-04")
    tab.type("Through", "2029-06")
    tab.click("Offer these months")
    expect tab.texts(css(".figure")) == ["57", "0", "18", "39"]
  })
}

// Ann has ticked python and nginx on the page of Basalt's proposal, and typed April to June 2029.
fn about_to_offer(group: Group) -> BrowserTab {
  group.lead.send(propose(group.basalt, "2029-06"))
  tab = group.ann.open_tab("/editions/{group.basalt}/proposal")
  for title in ["python 3.10", "nginx 1.26"] { tick(tab, title) }
  tab.type("From", "2029-04")
  tab.type("Through", "2029-06")
  tab
}

test "a version that's renamed after it's ticked stops the whole form, until it's ticked afresh"
    with scenarios, test_tabs {
  play(() => {
    (group, bo) = (set_up(), joined("Bo"))
    tab = about_to_offer(group)
    _ = bo.send(group.editing(group.nginx, it => { it.number = "1.28" }))
    for _ in 0..2 {
      wait(10m)
      tab.click("Offer these months")
      expect all_offers(group.lead).is_empty()
      expect tab.texts(css(".form-error")) == [
        "nginx 1.26 has been renamed to nginx 1.28. To offer that, untick it and tick it again.",
      ]
    }

    for _ in 0..2 { tick(tab, "nginx 1.28") }
    expect tab.texts(css(".ticked")) == ["You're offering python 3.10, nginx 1.28."]
    tab.click("Offer these months")
    expect all_offers(group.lead).size == 2 and tab.texts(css(".figure")) == ["21", "0", "6", "15"]
  })
}

test "ticking another version, or sorting the table, doesn't pass for reading a new name"
    with scenarios, test_tabs {
  play(() => {
    group = set_up()
    tab = about_to_offer(group)
    _ = group.lead.send(group.editing(group.nginx, it => { it.package = "tengine" }))
    wait(1m)
    tab.click(
      each(Text("Select openssl 3.0"), css(".additions th button", text: "Package version"))
    )
    tab.click("Offer these months")
    expect tab.has_text(css(".form-error"), "nginx 1.26 has been renamed to tengine 1.26.")
    expect all_offers(group.lead).is_empty()
  })
}

test "a version whose new name a search hides is unticked, and isn't offered"
    with scenarios, test_tabs {
  play(() => {
    group = set_up()
    tab = about_to_offer(group)
    tab.type(css("section:has(.additions) [type=search]"), "3.")
    wait(2s)
    for title in ["python 3.10", "openssl 3.0"] { tick(tab, title) }
    _ = group.lead.send(group.editing(group.python, it => { it.number = "2.7" }))
    wait(1m)
    expect tab.texts(css(".ticked")) == ["You're offering openssl 3.0."]
    tab.click("Offer these months")
    expect all_offers(group.lead) == ["Ann: openssl, Apr 2029 – Jun 2029"]
  })
}

test "new capitals and a note don't stop an offer of a version that was ticked before them"
    with scenarios, test_tabs {
  play(() => {
    (group, bo) = (set_up(), joined("Bo"))
    tab = about_to_offer(group)
    _ = bo.send(group.editing(group.nginx, it => {
      (it.package, it.note) = ("NGINX", "From its site")
    }))

    wait(10m)
    tab.click("Offer these months")
    expect all_offers(group.lead)
      == ["Ann: NGINX, Apr 2029 – Jun 2029", "Ann: python, Apr 2029 – Jun 2029"]
  })
}

test "a search unticks the versions that it hides, and the form says which are left"
    with scenarios, test_tabs {
  play(() => {
    group = set_up()
    group.lead.send(propose(group.basalt, "2029-06"))
    tab = group.ann.open_tab("/editions/{group.basalt}/proposal")
    for title in ["python 3.10", "nginx 1.26"] {
      tab.type(css("section:has(.additions) [type=search]"), title)
      wait(2s)
      tick(tab, title)
    }

    expect tab.texts(css(".ticked")) == ["You're offering nginx 1.26."]
  })
}

test "your own offers are on the Pledges page, apart from pledges, and you can withdraw one"
    with scenarios, test_tabs {
  play(() => {
    (group, _, _) = with_offers()
    expect not group.lead.open_tab("/pledges").is_visible("Your offers")
    tab = group.ann.open_tab("/pledges")
    expect tab.has_text(css(".empty"), "Nobody has pledged yet.")
    expect rows_of(tab, ".offers")
      == ["python 3.10 | Ann | Basalt | Jul 2028 – Mar 2029 | On weekdays | Withdraw"]

    tab.click("Basalt")
    expect rows_of(tab, ".offers").size == 3 and tab.count(css(".offers tbody button")) == 1
    tab.click("Withdraw your offer for Basalt of python 3.10, Jul 2028 – Mar 2029")
    tab.click("Withdraw it")
    expect tab.texts(css(".figure")) == ["21", "0", "6", "15"]
    tab.visit("/packages/{group.python.id}")
    expect tab.is_visible("Edit") and not tab.is_visible("Remove")
  })
}

test "someone who is no longer a maintainer is told that their offer doesn't count, and has no form"
    with scenarios, test_tabs {
  play(() => {
    (group, _, _) = with_offers()
    group.lead.send(Server.people.set_role(group.ann_id, :observer))
    tab = signed_in("ann").open_tab("/editions/{group.basalt}/proposal")
    expect tab.is_visible("Doesn't count: not a working maintainer")
    expect tab.count(css("main form, tbody button, tbody input")) == 0
  })
}

test "a preview lists and draws the offered months that it takes up, and allows for them"
    with scenarios, test_tabs {
  play(() => {
    (group, _, _) = with_offers()
    _ = group.ann.send(pledge(group.python, "2028-01", "2028-06"))
    tab = group.lead.open_tab("/editions/{group.basalt}/proposal")
    tab.click("Preview the extension")
    expect tab.has_text(css("main > header"), "It could run through Mar 2029 with no new gap.")
    expect tab.texts(css(".figure")) == ["9", "3", "34"]
    expect tab.texts(css(".bar.care-opened")) == List.filled(3, Text("Apr 2029 – Jun 2029"))
    expect tab.texts(css(".bar.care-offered")) == ["Bo", "Ann", "Bo"]
    expect tab.texts(css(".bar.care-pledged")) == ["Ann"]
    expect tab.texts(css(".legend li"))
      == ["Upstream fixes it", "Pledged", "Offered", "Gap", "New gap"]

    tab.type("Promise it through", "2029-02")
    expect tab.texts(css(".figure")) == ["0", "0", "25"]
    expect rows_of(tab, ".take-ups") == [
      "Bo | openssl 3.0 | Jan 2029 – Feb 2029",
      "Ann | python 3.10 | Jul 2028 – Feb 2029",
      "Bo | python 3.10 | Jan 2029 – Feb 2029",
    ]
    expect has_label(tab, "Offered by Ann: Jul 2028 – Feb 2029")
    tab.click("Extend to Feb 2029")
    expect tab.is_visible("This opens no new gaps. It takes up 3 offers, and ends the proposal.")
    tab.click("Extend it")
    tab.click("Timeline")
    expect tab.texts(css(".figure")) == ["41", "16", "25", "Now"]
    expect tab.count(css(".proposal-notice, .care-offered")) == 0
  })
}

test "an extension that reaches no offer still ends the proposal, and its offers with it"
    with scenarios, test_tabs {
  play(() => {
    group = set_up()
    group.lead.send(propose(group.basalt, "2029-06"))
    _ = group.ann.send(offer(group.basalt, [group.nginx], "2029-04", "2029-06"))
    tab = group.lead.open_tab("/editions/{group.basalt}/preview?until=2028-07")
    tab.click("Extend to Jul 2028")
    expect tab.is_visible(
      "This opens 1 month of gaps in 1 version. It takes up 0 offers, and ends the proposal."
    )
    tab.click("Extend it")
    expect all_offers(group.ann).is_empty() and all_pledges(group.ann).is_empty()
    expect deeds(group.ann)[0]
      == "Release lead extended Basalt from Jun 2028 to Jul 2028, which ended its proposal, with 1 offer"
  })
}

test "a lead is stopped if an offer is withdrawn while they're being asked"
    with scenarios, test_tabs {
  play(() => {
    (group, _, anns) = with_offers()
    tab = group.lead.open_tab("/editions/{group.basalt}/preview?until=2029-06")
    tab.click("Extend to Jun 2029")
    expect tab.is_visible(
      "This opens 9 months of gaps in 3 versions. It takes up 3 offers, and ends the proposal."
    )
    group.ann.send(Server.offers.withdraw(anns))
    expect scenarios.becomes_true(15s, () => rows_of(tab, ".take-ups").size == 2)
    tab.click("Extend it")
    expect tab.has_text(css("body"), "The plan has changed since this preview.")
    expect tab.texts(css(".figure"))[0] == "15" and all_pledges(group.lead).is_empty()
  })
}

test "a preview says that it closes a gap, and draws that beside the offer"
    with scenarios, test_tabs {
  play(() => {
    (group, bo, _) = with_offers()
    tab = group.lead.open_tab("/editions/{group.chert}/preview?until=2029-06")
    expect tab.texts(css(".figure")) == ["6", "1", "37"] and rows_of(tab, ".take-ups").is_empty()
    group.lead.send(new_promise(group.lead, group.chert, "2029-06"))

    tab.visit("/editions/{group.basalt}/preview?until=2029-06")
    expect tab.texts(css(".figure")) == ["6", "3", "3", "40"]
      and tab.is_visible("37 as things stand")
    expect tab.is_visible("Gaps that this opens or closes")
    expect tab.texts(css(".version-lane .lane-figure")) == ["3", "-3", "3"]
    expect tab.texts(css(".tier:nth-child(2) .care-closed")) == ["Jan 2029 – Mar 2029"]
    tab.click("Extend to Jun 2029")
    expect tab.is_visible(
      "This opens 6 months of gaps in 2 versions. It closes 3 months of gaps. It takes up 3 offers, and ends the proposal."
    )
    tab.click("Cancel")

    _ = bo.send(pledge(group.openssl, "2029-02", "2029-02"))
    tab.reload()
    expect rows_of(tab, ".take-ups")[0] == "Bo | openssl 3.0 | Jan 2029, Mar 2029"
  })
}
