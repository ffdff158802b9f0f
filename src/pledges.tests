import calls { Edit, ExportCall, Seen }
import tasks
import server/scenarios { anonymous, kill, start, wait }
import ../share/coverage
import ../share/months { month }
import ../share/plan { VersionDetails }
import ../share/spans { span }
import ./account { joined, signed_in }
import ./main { play }
import ./people { invited }
import ./versions { set_up }

pub fn pledge(version_id: Str, first: Str, last: Str) -> ExportCall<Text> {
  Server.pledges.make(version_id, month(first), month(last), "")
}

test "a pledge has to lie within the months that are left to carry" with scenarios {
  play(() => {
    group = set_up()
    outside = "We only carry openssl 3.0 alone in Oct 2027 – Dec 2028."
    expect group.ann.send(pledge(group.openssl, "2027-09", "2027-12")) fails e
      and e.message == outside
    expect group.ann.send(pledge(group.openssl, "2028-01", "2029-01")) fails e
      and e.message == outside
    expect group.ann.send(pledge(group.openssl, "2028-02", "2028-01")) fails e
      and e.message == "A pledge can't end before it begins."
    expect group.ann.send(pledge(group.python, "2027-02", "2027-06")) fails e
      and e.message == "Feb 2027 has already passed."
    expect group.ann.send(pledge(group.nginx, "2029-04", "2029-04")) fails e
      and e.message == "We don't carry nginx 1.26 alone in any month."

    _ = group.ann.send(pledge(group.openssl, "2027-10", "2028-12"))
    _ = group.ann.send(pledge(group.python, "2027-03", "2027-03"))
  })
}

test "two people may pledge the same month, but one can't do it twice, even at once"
    with scenarios {
  play(() => {
    group = set_up()
    senders = [copy group.ann, copy group.ann, joined("Bo")]
    simulate(only: [], () => {
      _ = tasks.map_index(3, i => senders[i].post_call(pledge(group.openssl, "2028-01", "2028-06")))
      version = group.version(group.openssl)
      expect version.pledges.map(it => it.maintainer).sorted() == ["Ann", "Bo"]
      expect coverage.load(version, month("2027-03")).pledged() == 6
    })
  })
}

test "only a maintainer can pledge, and only they can withdraw it" with scenarios {
  play(() => {
    (group, (observer, _)) = (set_up(), invited("olga", :observer))
    making = pledge(group.openssl, "2028-01", "2028-06")
    withdrawing = Server.pledges.withdraw(group.ann.send(making))
    for other in [copy group.lead, observer] {
      expect other.send(making) fails e and e.kind is :forbidden
      expect other.send(withdrawing) fails e and e.kind is :forbidden
    }

    expect anonymous().send(withdrawing) fails e and e.kind is :signed_out
    expect joined("bo").send(withdrawing) fails e and e.message == "That isn't your pledge."
    group.ann.send(withdrawing)
    expect group.version(group.openssl).pledges.is_empty()
    expect group.ann.send(withdrawing) fails e and e.message == "That pledge has been withdrawn."
  })
}

test "a pledge can't be undone by removing its version" with scenarios {
  play(() => {
    group = set_up()
    seen = Seen.of(group.version(group.openssl).details())
    _ = group.ann.send(pledge(group.openssl, "2028-01", "2028-06"))
    expect group.lead.send(Server.versions.remove(group.openssl, seen)) fails e
      and e.message.starts_with("openssl 3.0 has pledges")
  })
}

test "a new upstream date leaves a pledge as it was made" with scenarios {
  play(() => {
    group = set_up()
    _ = group.ann.send(pledge(group.openssl, "2027-10", "2028-12"))
    seen = group.version(group.openssl).details()
    sooner = VersionDetails { ..seen, upstream_until: month("2027-06") }
    _ = group.lead.send(Server.versions.update(group.openssl, Edit.of(seen, sooner)))
    expect coverage.gaps(group.version(group.openssl), month("2027-03"))
      == [span("2027-07", "2027-09")]
  })
}

test "withdrawing keeps the months that have passed" with scenarios {
  play(() => {
    group = set_up()
    over = group.ann.send(pledge(group.python, "2027-03", "2027-03"))
    begun = group.ann.send(pledge(group.python, "2027-04", "2027-12"))
    kill()
    wait(24h * 100)  // It's now June.
    start([])

    ann = signed_in("ann")
    expect ann.send(Server.pledges.withdraw(over)) fails e
      and e.message == "That pledge is already over."
    ann.send(Server.pledges.withdraw(begun))
    expect ann.send(Server.plans.version(group.python)).version.pledges.map(it => it.span)
      == [span("2027-03", "2027-03"), span("2027-04", "2027-05")]
  })
}

test "a pledge is saved once, even if the server crashes or its disk fails" with scenarios {
  play(() => {
    group = set_up()
    same_call = group.ann.with_header("idempotency-key", "first-pledge")
    _ = simulate(() => same_call.post_call(pledge(group.openssl, "2028-01", "2028-06")))
    _ = same_call.send(pledge(group.openssl, "2028-01", "2028-06"))
    expect group.version(group.openssl).pledges.size == 1
  })
}

test "the pledges of a maintainer who has left cover nothing until they're back" with scenarios {
  play(() => {
    (group, whole) = (set_up(), span("2027-03", "2028-06"))
    _ = group.ann.send(pledge(group.python, "2027-03", "2028-06"))
    (leaving, returning) = each(
      (
        Server.people.set_disabled(group.ann_id, true),
        Server.people.set_disabled(group.ann_id, false),
      ),
      (
        Server.people.set_role(group.ann_id, :observer),
        Server.people.set_role(group.ann_id, :maintainer),
      ),
    )

    group.lead.send(leaving)
    expect coverage.gaps(group.version(group.python), whole.first) == [whole]
    expect group.version(group.python).pledges.map(it => it.span) == [whole]
    group.lead.send(returning)
    expect coverage.gaps(group.version(group.python), whole.first).is_empty()
  })
}
