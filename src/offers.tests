import calls { Edit, ExportCall, Seen }
import tasks
import server/scenarios { TestClient, anonymous, checkpoint, wait }
import ../share/coverage
import ../share/months { month }
import ../share/plan { VersionDetails }
import ./account { joined }
import ./editions { new_promise }
import ./main { play }
import ./people { invited }
import ./pledges { pledge }
import ./proposals { deeds, dropping, moving, propose, proposed }
import ./versions { Group, set_up }

pub fn offer(
  edition_id: Str,
  version_ids: List<Text>,
  first: Str,
  last: Str,
  note: Note = "",
) -> ExportCall<List<Text>> {
  Server.offers.make(edition_id, version_ids, month(first), month(last), note)
}

// Basalt is proposed through June 2029. Ann offers python for July 2028 to March 2029, and Bo
// offers python and openssl for January to March 2029. This also returns Bo, and the id of Ann's
// offer.
pub fn with_offers() -> (Group, TestClient, Text) {
  (group, bo) = (set_up(), joined("Bo"))
  group.lead.send(propose(group.basalt, "2029-06"))
  anns = group.ann.send(offer(group.basalt, [group.python], "2028-07", "2029-03", "On weekdays"))
  _ = bo.send(offer(group.basalt, [group.python, group.openssl], "2029-01", "2029-03"))
  (group, bo, anns[0])
}

pub fn all_offers(reader: TestClient) -> List<Text> {
  reader.send(Server.plans.current()).versions.flat_map(
    version => version.offers.map(it => "{it.maintainer}: {version.package}, {it.span.label()}")
  )
}

pub fn all_pledges(reader: TestClient) -> List<Text> {
  reader.send(Server.plans.current()).versions.flat_map(
    version => version.pledges.map(it => "{it.maintainer}: {version.package}, {it.span.label()}")
  )
}

// The months to carry alone, those that are pledged, and those in gaps.
pub fn figures(reader: TestClient) -> (Int, Int, Int) {
  current = reader.send(Server.plans.current())
  load = coverage.total_load(current.versions, current.this_month)
  (load.alone, load.pledged(), load.unpledged)
}

pub const three_offers: List<Text> = [
  "Bo: openssl, Jan 2029 – Mar 2029",
  "Ann: python, Jul 2028 – Mar 2029",
  "Bo: python, Jan 2029 – Mar 2029",
]

test "offers are saved and recorded, and change no pledge or figure" with scenarios {
  play(() => {
    (group, _, anns) = with_offers()
    expect all_offers(group.lead) == three_offers
    expect all_pledges(group.lead).is_empty() and figures(group.lead) == (31, 0, 31)

    group.ann.send(Server.offers.withdraw(anns))
    expect all_offers(group.lead) == [three_offers[0], three_offers[2]]
    expect deeds(group.lead)[..4] == [
      "Ann withdrew an offer of python 3.10 for Jul 2028 – Mar 2029, made for Basalt's proposal",
      "Bo offered openssl 3.0 for Jan 2029 – Mar 2029, if Basalt is extended",
      "Bo offered python 3.10 for Jan 2029 – Mar 2029, if Basalt is extended",
      "Ann offered python 3.10 for Jul 2028 – Mar 2029, if Basalt is extended",
    ]
  })
}

test "an offer that's refused names its version, and none of the others is made" with scenarios {
  play(() => {
    (group, _, _) = with_offers()
    (python, openssl, nginx) = (copy group.python, copy group.openssl, copy group.nginx)
    zlib = group.ann.send(Server.versions.add(versions.details_of("zlib 1.3", "2027-01", [])))
    before = (group.lead.send(Server.plans.current()), deeds(group.lead))
    refusals: List<(List<Text>, Text, Text, Text)> = [
      (
        [openssl],
        "2028-12",
        "2029-01",
        "The proposal only adds openssl 3.0 in Jan 2029 – Jun 2029.",
      ),
      (
        [python],
        "2029-07",
        "2029-07",
        "The proposal only adds python 3.10 in Jul 2028 – Jun 2029.",
      ),
      (
        [python],
        "2029-03",
        "2029-04",
        "You've already offered python 3.10 for Jul 2028 – Mar 2029.",
      ),
      (
        [openssl, nginx],
        "2029-01",
        "2029-06",
        "The proposal only adds nginx 1.26 in Apr 2029 – Jun 2029.",
      ),
      ([nginx, nginx], "2029-04", "2029-04", "You've already offered nginx 1.26 for Apr 2029."),
      ([nginx, zlib], "2029-04", "2029-04", "The proposal adds no month of zlib 1.3."),
      ([nginx], "2029-05", "2029-04", "An offer can't end before it begins."),
      ([], "2029-04", "2029-04", "Tick the versions that you're offering."),
    ]
    for (ids, first, last, reason) in refusals {
      expect group.ann.send(offer(group.basalt, ids, first, last)) fails e and e.message == reason
    }

    expect group.ann.send(offer(group.chert, [openssl], "2029-01", "2029-01")) fails e
      and e.message == "That proposal has ended."
    expect (group.lead.send(Server.plans.current()), deeds(group.lead)) == before
  })
}

test "nobody offers their own spare month, though they may offer a month for two proposals"
    with scenarios {
  play(() => {
    (group, bo) = (set_up(), joined("Bo"))
    _ = group.ann.send(pledge(group.openssl, "2028-12", "2028-12"))
    group.lead.send(new_promise(group.lead, group.chert, "2028-06"))
    for edition_id in [copy group.basalt, copy group.chert] {
      group.lead.send(propose(edition_id, "2029-06"))
      offering_both = offer(edition_id, [group.openssl], "2028-12", "2029-01")
      expect group.ann.send(offering_both) fails e
        and e.message == "You've already pledged openssl 3.0 for Dec 2028."
      _ = bo.send(offering_both)
    }
  })
}

test "only a maintainer can offer, and only they can withdraw it" with scenarios {
  play(() => {
    ((group, bo, anns), (observer, _)) = (with_offers(), invited("olga", :observer))
    (making, withdrawing) =
      (offer(group.basalt, [group.nginx], "2029-04", "2029-06"), Server.offers.withdraw(anns))
    for other in [copy group.lead, observer] {
      expect other.send(making) fails e and e.kind is :forbidden
      expect other.send(withdrawing) fails e and e.kind is :forbidden
    }

    expect anonymous().send(withdrawing) fails e and e.kind is :signed_out
    expect bo.send(withdrawing) fails e and e.message == "That isn't your offer."
    expect all_offers(bo) == three_offers
  })
}

test "two people may offer the same month, but one can't do it twice, even at once" with scenarios {
  play(() => {
    (group, bo, _) = with_offers()
    senders = [copy group.ann, copy group.ann, bo]
    making = offer(group.basalt, [group.nginx], "2029-04", "2029-06")
    simulate(only: [], () => {
      _ = tasks.map_index(3, i => senders[i].post_call(making))
      expect group.version(group.nginx).offers.map(it => it.maintainer).sorted() == ["Ann", "Bo"]
    })
  })
}

test "a version that has an offer can't be renamed or removed" with scenarios {
  play(() => {
    (group, bo, _) = with_offers()
    seen = group.version(group.python).details()
    renaming =
      Server.versions.update(group.python, Edit.of(seen, VersionDetails { ..seen, number: "3.12" }))
    removing = Server.versions.remove(group.python, Seen.of(seen))
    for editor in [copy group.ann, bo, copy group.lead] {
      expect editor.send(renaming) fails e and e.message.starts_with("python 3.10 has offers")
      expect editor.send(removing) fails e and e.message.starts_with("python 3.10 has offers")
    }

    group.lead.send(dropping(group.lead, group.basalt))
    group.lead.send(removing)
  })
}

test "an offer counts only while its maker is a working maintainer" with scenarios {
  play(() => {
    (group, _, _) = with_offers()
    group.lead.send(Server.people.set_role(group.ann_id, :observer))
    expect group.version(group.python).offers.map(it => it.counts) == [false, true]
    group.lead.send(Server.people.set_role(group.ann_id, :maintainer))
    expect group.version(group.python).offers.map(it => it.counts) == [true, true]
    expect deeds(group.lead)[..2] == [
      "Release lead made Ann a maintainer again, so their offers count",
      "Release lead ended Ann's time as a maintainer, so their offers have lapsed",
    ]
  })
}

test "moving a proposal changes no offer, even one that it no longer reaches" with scenarios {
  play(() => {
    (group, _, _) = with_offers()
    _ = group.lead.send(moving(group.basalt, "2029-06", each("2028-07", "2029-12")))
    expect all_offers(group.lead) == three_offers
  })
}
