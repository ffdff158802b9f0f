import tasks
import test_tabs { css }
import server/scenarios { TestClient, anonymous, checkpoint, kill, start, wait }
import ./account
import ./main { play }
import ./people
import ./reset
import ./roles { Role }
import ./scenes {
  accepts, deeds, id_of, invited, mailed_code, renaming, send_invitation, signed_in,
}

test "a lead invites a maintainer, gives them another role, and disables them"
    with scenarios, test_tabs {
  play(() => {
    (tab, since) = (signed_in("lead").open_tab("/account"), checkpoint())
    tab.click("People")
    tab.click("Invite someone")
    tab.type("Their name", "ann")
    tab.type("Their email", "ann@example.com")
    tab.click("Invite")
    expect accepts(mailed_code("ann", since))

    ann = signed_in("ann")
    expect ann.send(Server.account.me()).role is :maintainer
    tab.click("Change ann@example.com")
    tab.click("Make observer")
    tab.click("Go ahead")
    expect ann.send(Server.account.me()).role is :observer
    tab.click("Change ann@example.com")
    tab.click("Disable")
    expect ann.send(Server.account.me()) fails e and e.kind is :signed_out
  })
}

test "only a lead can see accounts, invite someone or give a role" with scenarios {
  play(() => {
    ((ann, _), (_, bo_id)) = (invited("ann", each(Role.observer, Role.maintainer)), invited("bo"))
    inviting = Server.people.invite("cy", "cy@example.com", :observer)
    expect ann.send(inviting) fails e and e.kind is :forbidden
    expect ann.send(Server.people.list()) fails e and e.kind is :forbidden
    expect ann.send(Server.people.set_role(bo_id, :lead)) fails e and e.kind is :forbidden
    expect ann.send(Server.people.set_disabled(bo_id, true)) fails e and e.kind is :forbidden
  })
}

test "a lead can disable another, even the first, but not themselves" with scenarios {
  play(() => {
    ((ann, ann_id), first) = (invited("ann", :lead), signed_in("lead"))
    ann.send(Server.people.set_disabled(id_of(ann, "lead"), true))
    expect first.send(Server.people.list()) fails e and e.kind is :signed_out
    expect ann.send(Server.people.set_disabled(ann_id, true)) fails e and e.kind is :forbidden
  })
}

test "an invitation can be withdrawn, but not to remove someone who has joined" with scenarios {
  play(() => {
    (lead, (_, ann_id)) = (signed_in("lead"), invited("ann"))
    lead.send(Server.people.invite("bo", "bo@example.com", each(Role.observer, Role.maintainer)))
    lead.send(Server.people.withdraw(id_of(lead, "bo")))
    expect lead.post_call(Server.people.withdraw(ann_id)).status() == 409
    expect lead.send(Server.people.list()).map(it => it.name) == ["Release lead", "ann"]
  })
}

// ## A former lead's invitations

test "disabling a lead withdraws the invitations that are still theirs, for good" with scenarios {
  play(() => {
    (lead, (lee, lee_id)) = (signed_in("lead"), invited("Lee", :lead))
    sams = send_invitation(lee, "Sam", :lead)
    expect accepts(send_invitation(lee, "Dee", :maintainer))
    _ = send_invitation(lee, "Eve", :maintainer)
    eves = send_invitation(lead, "Eve", :maintainer)
    lead.send(Server.people.set_disabled(lee_id, true))

    expect not accepts(sams)
    expect names_seen_by(lead) == ["Dee", "Eve", "Lee", "Release lead"]
    expect deeds(lead)
      == ["Release lead ended Lee's time as a release lead, so 1 invitation was withdrawn"]
    expect signed_in("Dee").send(Server.account.me()).name == "Dee" and accepts(eves)

    lead.send(Server.people.set_disabled(lee_id, false))
    expect not accepts(sams) and accepts(send_invitation(lead, "Sam", :lead))
  })
}

test "giving a lead another role withdraws their invitations, even after a restart" with scenarios {
  play(() => {
    (lee, lee_id) = invited("Lee", :lead)
    sams = send_invitation(lee, "Sam", :lead)
    kill()
    start([])
    signed_in("lead").send(Server.people.set_role(lee_id, each(:observer, :maintainer)))
    expect not accepts(sams)
  })
}

test "an invitation stays its sender's if its account is changed, or its link is asked for again"
    with scenarios {
  play(() => {
    (lead, (lee, lee_id)) = (signed_in("lead"), invited("Lee", :lead))
    _ = send_invitation(lee, "Sam", :observer)
    wait(1h)
    since = checkpoint()
    anonymous().send(Server.reset.send_link("sam@example.com"))
    (sams, sam_id) = (mailed_code("Sam", since), id_of(lead, "Sam"))
    lead.send(each(Server.people.set_role(sam_id, :lead), Server.people.set_disabled(sam_id, true)))
    lead.send(Server.people.set_disabled(lee_id, true))
    expect not accepts(sams) and names_seen_by(lead) == ["Lee", "Release lead"]
  })
}

test "no invitation outlasts a lead who's removed while they invite someone, or it's accepted"
    with scenarios {
  play(() => {
    (lead, (lee, lee_id)) = (signed_in("lead"), invited("Lee", :lead))
    dees = send_invitation(lee, "Dee", :lead)
    removing =
      each(Server.people.set_disabled(lee_id, true), Server.people.set_role(lee_id, :observer))
    simulate(only: [], () => {
      replies = tasks.map_index(3, i => match i {
        0 => lee.post_call(Server.people.invite("Sam", "sam@example.com", :lead))
        1 => anonymous().post_call(Server.reset.set_password(dees, "a-password"))
        else => lead.post_call(removing)
      })

      expect replies.all(reply => reply.status() < 500) and replies[2].status() == 200
      expect not lead.send(Server.people.list()).any(it => it.is_invited)
      expect names_seen_by(lead).has("Dee") == (replies[1].status() == 200)
    })
  })
}

// The first lead is sender 0, and makes every change to the other two.
const senders: List<Text> = ["lead", "Lee", "Max"]
const guests: List<Text> = ["Dee", "Eve", "Sam"]

type Which = Int where 0 <= it <= 2
type OtherLead = Int where 1 <= it <= 2

type Step =
  | invite(sender: Which, guest: Which, role: Role)
  | accept(guest: Which)
  | withdraw(guest: Which)
  | set_role(sender: OtherLead, role: Role)
  | set_disabled(sender: OtherLead, is_disabled: Bool)

type Standing = unknown | invited(sender: Which) | joined

// A plain model of who may get in, written from NOTES.md.
data Model {
  roles: List<Role> = [:lead, :lead, :lead],
  are_disabled: List<Bool> = [false, false, false],
  standings: List<Standing> = [:unknown, :unknown, :unknown],
  withdrawals: List<Text> = [],  // what the history says, newest first
}

fn Model.is_working(self, sender: Which) -> Bool {
  @roles[sender] is :lead and not @are_disabled[sender]
}

fn Model.withdraw_unless_working(edit self, sender: Which) {
  count = @standings.count(it => it == :invited(sender))
  if @is_working(sender) or count == 0 { return }
  @standings = @standings.map(it => if it == :invited(sender) { Standing.unknown } else { it })
  withdrawn = ["1 invitation was", "2 invitations were", "3 invitations were"][count - 1]
  @withdrawals.insert(
    0,
    "Release lead ended {senders[sender]}'s time as a release lead, so {withdrawn} withdrawn",
  )
}

test "a link works just while the lead who sent it last has been a working lead ever since" (
  steps: [Step; 12],
) with scenarios {
  set_time_limit(2m)
  opening: List<Step> = [:invite(1, 0, :lead), :invite(1, 1, :maintainer), :invite(2, 2, :observer)]
  ending: List<Step> = [:accept(0), :accept(1), :accept(2)]
  play(() => {
    lead = signed_in("lead")
    ids = [id_of(lead, "lead"), invited("Lee", :lead).1, invited("Max", :lead).1]
    var model = Model {}, codes = List.filled(3, Text("none"))
    for step in opening + steps + ending {
      match step {
        :invite(sender, guest, role) => {
          if not model.is_working(sender) or model.standings[guest] is :joined { continue }
          earlier = replace(
            edit codes[guest],
            send_invitation(signed_in(senders[sender]), guests[guest], role),
          )
          expect not accepts(earlier)
          model.standings[guest] = :invited(sender)
        }
        :accept(guest) => {
          is_invited = model.standings[guest] is :invited(_)
          expect accepts(codes[guest]) == is_invited
          if is_invited { model.standings[guest] = :joined }
        }
        :withdraw(guest) => {
          if model.standings[guest] is not :invited(_) { continue }
          lead.send(Server.people.withdraw(id_of(lead, guests[guest])))
          model.standings[guest] = :unknown
        }
        :set_role(sender, role) => {
          lead.send(Server.people.set_role(ids[sender], role))
          model.roles[sender] = role
          model.withdraw_unless_working(sender)
        }
        :set_disabled(sender, is_disabled) => {
          lead.send(Server.people.set_disabled(ids[sender], is_disabled))
          model.are_disabled[sender] = is_disabled
          model.withdraw_unless_working(sender)
        }
      }

      listed = names_seen_by(lead)
      expect guests.map(name => listed.has(name)) == model.standings.map(it => it != :unknown)
      expect deeds(lead) == model.withdrawals
    }
  })
}

// ## Names

fn names_seen_by(lead: TestClient) -> List<Text> {
  lead.send(Server.people.list()).map(it => it.name).sorted()
}

test "a name that another account has is refused, and nothing is changed or mailed" with scenarios {
  play(() => {
    (lead, (_, ann_id), (bo, _)) = (signed_in("lead"), invited("Ann"), invited("Bo"))
    if each(false, true) { lead.send(Server.people.set_disabled(ann_id, true)) }
    code = send_invitation(lead, "Cy", :maintainer)

    (before, since) = (lead.send(Server.people.list()), checkpoint())
    for name in [" ann ", "ANN", "A\u{200b}nn\u{a0}", "release  lead"] {
      expect bo.send(renaming("Bo", name)) fails e and e.message == "That name is taken."
      for email in ["new@example.com", "cy@example.com"] {
        expect lead.send(Server.people.invite(name, email, :observer)) fails e
          and e.message == "That name is taken."
      }
    }

    expect bo.send(renaming("Bo", "cy")) fails e and e.message == "That name is taken."
    wait(1m)
    expect since.outgoing_calls("MAIL").is_empty() and lead.send(Server.people.list()) == before
    expect accepts(code)
  })
}

test "someone's own name isn't taken, and nor is one that has been given up" with scenarios {
  play(() => {
    (lead, (ann, _), (bo, _)) = (signed_in("lead"), invited("Ann"), invited("Bo"))
    expect ann.send(renaming("Ann", "ANN")) == "ANN"
    lead.send(Server.people.invite("Cy", "cy@example.com", :maintainer))
    lead.send(Server.people.invite("Cy", "cy@example.com", :maintainer))
    expect names_seen_by(lead) == ["ANN", "Bo", "Cy", "Release lead"]

    lead.send(Server.people.withdraw(id_of(lead, "cy")))
    _ = ann.send(renaming("ANN", "Cy"))
    _ = bo.send(renaming("Bo", "Ann"))
    expect names_seen_by(lead) == ["Ann", "Cy", "Release lead"]
  })
}

test "when three people ask for the same name at once, one gets it" with scenarios {
  play(() => {
    (lead, (ann, _), (bo, _)) = (signed_in("lead"), invited("Ann"), invited("Bo"))
    simulate(only: [], () => {
      replies = tasks.map_index(3, i => match i {
        0 => ann.post_call(renaming("Ann", "Cy"))
        1 => bo.post_call(renaming("Bo", "Cy"))
        else => lead.post_call(Server.people.invite("Cy", "cy@example.com", :maintainer))
      })

      expect replies.count(reply => reply.status() == 200) == 1
      expect replies.count(reply => reply.contains("That name is taken.")) == 2
      expect names_seen_by(lead).count(name => name == "Cy") == 1
    })
  })
}

test "each lead who's added by ADMIN_EMAIL gets a name that's free" with scenarios {
  play(() => {
    _ = invited("Ann").0.send(renaming("Ann", "RELEASE LEAD 2"))
    start(["ADMIN_EMAIL=second@example.com"])
    start(["ADMIN_EMAIL=third@example.com"])
    expect names_seen_by(signed_in("third"))
      == ["RELEASE LEAD 2", "Release lead", "Release lead 3", "Release lead 4"]
  })
}

test "the account and invitation forms say that a name is taken, and keep what was typed"
    with scenarios, test_tabs {
  play(() => {
    (_, tab) = (invited("Ann"), signed_in("lead").open_tab("/account"))
    tab.type("Your name", " ann ")
    tab.click("Change name")
    expect tab.is_visible("That name is taken.") and tab.value("Your name") == " ann "

    tab.click("People")
    tab.click("Invite someone")
    tab.type("Their name", "ANN")
    tab.type("Their email", "new@example.com")
    tab.click("Invite")
    expect tab.has_text(css("dialog"), "That name is taken.") and tab.value("Their name") == "ANN"
  })
}
