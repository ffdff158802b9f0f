import calls { Edit }
import server/access_test { Customer }
import server/scenarios { TestClient, anonymous }
import server/two_worlds
import ../share/months { month }
import ../share/plan { Picked }
import ./editions
import ./history
import ./main { play }
import ./offers
import ./pasted_lists
import ./people
import ./plans
import ./pledges
import ./scenes {
  details_of, dropping, invited, joined, list_version, new_promise, offer, pledge, propose, set_up,
  signed_in,
}
import ./versions

// This finds each export by itself, and fails if a user can see or change what's another's, or use
// what's only for leads. What the whole group shares is listed here.
test "each route keeps users apart" with scenarios {
  set_time_limit(5m)
  access_test.run(play, set_up_users, [
    :shared("/_calls/account/join"),
    :shared("/_calls/reset/*"),
    :shared("/_calls/history/list"),
    :shared("/_calls/plans/*"),
    :shared("/_calls/versions/*"),
    :shared("/_calls/pasted_lists/add"),
    :shared("/_calls/pledges/make"),
    :shared("/_calls/offers/make"),
  ])
}

test "a stranger sees nothing, and nor does someone who has been disabled" with scenarios {
  play(() => {
    group = set_up()
    group.lead.send(Server.people.set_disabled(group.ann_id, true))
    for stranger in [anonymous(), copy group.ann] {
      expect stranger.send(Server.plans.current()) fails e and e.kind is :signed_out
      expect stranger.send(Server.plans.version(group.python.id)) fails e and e.kind is :signed_out
      expect stranger.send(Server.plans.edition(group.basalt)) fails e and e.kind is :signed_out
      expect stranger.send(Server.history.list(none)) fails e and e.kind is :signed_out
      expect stranger.send(Server.people.list()) fails e and e.kind is :signed_out
    }
  })
}

// The first test lets a `:shared` route send anything. This one plays a scene twice, changing only
// a secret, and fails if any route then sends an outsider something different.
test "only a lead can tell what a member's email address is" with scenarios {
  set_time_limit(5m)
  two_worlds.run(play, worlds => {
    (group, (bo, _)) = (set_up(), invited("bo"))
    lead = group.lead
    _ = worlds.secretly_either(
      owner: lead,
      outsiders: [bo, anonymous()],
      () => lead.post_call(Server.people.invite("Cy", "cy@example.com", :maintainer)),
      () => lead.post_call(Server.people.invite("Cy", "sy@example.com", :maintainer)),
    )
    _ = bo.send(pledge(group.openssl, "2028-01", "2028-06"))
    _ = anonymous().post_call(pledge(group.openssl, "2028-01", "2028-06"))
    extending = new_promise(bo, group.chert, "2029-06")
    for outsider in [copy bo, anonymous()] { _ = outsider.post_call(extending) }
  })
}

// This is called for each of two users, on one server. If the test can't make an export work, it
// prints a line to add here, and a release waits for that.
fn set_up_users(name: Str) -> Customer {
  (user, signed_out, lead) = (joined(name), joined("old-{name}"), signed_in("lead"))
  expect signed_out.post("/_calls/sign_out", "").status() == 204
  ((observer, _), (leaver, leaver_id)) =
    (invited("observer-{name}", :observer), invited("left-{name}", :lead))
  use_the_plan(name, lead, user)
  Customer {
    people: [user],
    staff: [copy lead],  // They may see every user's data.
    staff_only: ["/_calls/people/*", "/_calls/editions/*", "/_calls/proposals/*"],
    refused: [
      (signed_out, "/_calls/account/me"),
      (copy observer, "/_calls/editions/*"),
      (copy observer, "/_calls/offers/*"),
      (copy observer, "/_calls/pledges/*"),
      (copy observer, "/_calls/proposals/*"),
      (observer, "/_calls/versions/*"),
    ],
    leavers: [(leaver, lead.new_call(Server.people.set_disabled(leaver_id, true)))],
  }
}

fn use_the_plan(name: Str, lead: TestClient, maintainer: TestClient) {
  edition_id = lead.send(Server.editions.add("Edition of {name}", month("2029-06")))
  lead.send(new_promise(lead, edition_id, "2029-06"))
  details = details_of("{name} 1.0", "2027-09", [edition_id])
  version_id = maintainer.send(Server.versions.add(details))
  _ = maintainer.send(Server.versions.update(version_id, Edit.of(details, details)))
  _ = maintainer.send(Server.pasted_lists.add(edition_id, "{name} 2.0 2028-09"))
  picked = Picked { id: version_id, title: "{name} 1.0" }

  // Nobody can pledge a month twice, so the test can only repeat a pledge that has been withdrawn.
  withdrawn = maintainer.send(pledge(picked, "2028-01", "2028-06"))
  maintainer.send(Server.pledges.withdraw(withdrawn))
  _ = maintainer.send(pledge(picked, "2029-01", "2029-06"))

  lead.send(propose(edition_id, "2030-06"))
  lead.send(dropping(lead, edition_id))
  lead.send(propose(edition_id, "2030-06"))
  other = list_version(maintainer, "{name} 3.0", "2027-09", [edition_id])
  for id in maintainer.send(offer(edition_id, [picked, other], "2029-07", "2029-12")) {
    maintainer.send(Server.offers.withdraw(id))
  }

  _ = maintainer.send(offer(edition_id, [picked], "2030-01", "2030-06"))
}
