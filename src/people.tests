import test_tabs { open_tab }
import server/scenarios { TestClient, anonymous, checkpoint }
import ./account { mailed_code, signed_in }
import ./main { play }
import ./people
import ./reset
import ./roles { Role }

// Returns someone whom the lead has invited, and their account's id.
pub fn invited(name: Str, role: Role = :maintainer) -> (TestClient, Text) {
  (lead, since) = (signed_in("lead"), checkpoint())
  lead.send(Server.people.invite(name, "{name.lower_ascii()}@example.com", role))
  anonymous().send(Server.reset.set_password(mailed_code(name, since), "a-password"))
  (signed_in(name), id_of(lead, name))
}

pub fn id_of(staff: TestClient, name: Str) -> Text {
  everyone = staff.send(Server.people.list())
  copy (everyone.first_where(it => it.email.equals_no_case_ascii("{name}@example.com"))
    else panic("not listed")).id
}

test "a lead invites a maintainer, gives them another role, and disables them"
    with scenarios, test_tabs {
  play(() => {
    (tab, since) = (signed_in("lead").open_tab("/account"), checkpoint())
    tab.click("People")
    tab.click("Invite someone")
    tab.type("Their name", "ann")
    tab.type("Their email", "ann@example.com")
    tab.click("Invite")
    anonymous().send(Server.reset.set_password(mailed_code("ann", since), "a-password"))

    ann = signed_in("ann")
    expect ann.send(Server.account.me()).role is :maintainer
    tab.click("Change ann@example.com")
    tab.click("Make observer")
    tab.click("Go ahead")
    expect ann.send(Server.account.me()).role is :observer
    tab.click("Change ann@example.com")
    tab.click("Disable")
    expect ann.send(Server.account.me()) fails e and e.kind is :signed_out
  })
}

test "only a lead can see accounts, invite someone or give a role" with scenarios {
  play(() => {
    ((ann, _), (_, bo_id)) = (invited("ann", each(Role.observer, Role.maintainer)), invited("bo"))
    inviting = Server.people.invite("cy", "cy@example.com", :observer)
    expect ann.send(inviting) fails e and e.kind is :forbidden
    expect ann.send(Server.people.list()) fails e and e.kind is :forbidden
    expect ann.send(Server.people.set_role(bo_id, :lead)) fails e and e.kind is :forbidden
    expect ann.send(Server.people.set_disabled(bo_id, true)) fails e and e.kind is :forbidden
  })
}

test "a lead can disable another, even the first, but not themselves" with scenarios {
  play(() => {
    ((ann, ann_id), first) = (invited("ann", :lead), signed_in("lead"))
    ann.send(Server.people.set_disabled(id_of(ann, "lead"), true))
    expect first.send(Server.people.list()) fails e and e.kind is :signed_out
    expect ann.send(Server.people.set_disabled(ann_id, true)) fails e and e.kind is :forbidden
  })
}

test "an invitation can be withdrawn, but not to remove someone who has joined" with scenarios {
  play(() => {
    (lead, (_, ann_id)) = (signed_in("lead"), invited("ann"))
    lead.send(Server.people.invite("bo", "bo@example.com", each(Role.observer, Role.maintainer)))
    lead.send(Server.people.withdraw(id_of(lead, "bo")))
    expect lead.post_call(Server.people.withdraw(ann_id)).status() == 409
    expect lead.send(Server.people.list()).map(it => it.name) == ["Release lead", "ann"]
  })
}
