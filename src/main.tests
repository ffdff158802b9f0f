// Scenes run the real main on a simulated network, disk and clock.
import calls { Seen }
import test_tabs { css }
import server/members
import server/password_reset
import server/scenarios { checkpoint, run_command, start }
import server/store
import ../share/months { month }
import ../share/names { UserName }
import ../share/plan { VersionDetails }
import ./editions
import ./pasted_lists
import ./people
import ./plans
import ./roles { Role }
import ./scenes {
  accepts, deeds, editing, id_of, list_version, mailed_code, new_promise, pledge, renaming, set_up,
  signed_in, with_offers,
}
import ./versions

fn usual_settings() -> List<Text> {
  [
    "ADMIN_EMAIL=lead@example.com",
    "ADMIN_PASSWORD=a-password",
    "SMTP={scenarios.mail_relay_address("smtp")}",
    "MAIL_FROM=app@example.com",
    "SITE_URL=https://app.example",
  ]
}

// Starts the server and runs a scene.
pub fn play(scene: fn()) { scenarios.run(main, settings: usual_settings(), scene) }

test "each link in the header opens its screen, even with nothing in the plan"
    with scenarios, test_tabs {
  play(() => {
    tab = signed_in("lead").open_tab("/account")
    for screen in ["Timeline", "Editions", "Packages", "Pledges", "History", "People"] {
      tab.click(screen)
      expect tab.texts(css("h1")) == [screen]
        and tab.texts(css("header nav [aria-current]")) == [screen]
    }
  })
}

test "no screen breaks under random presses" with scenarios, test_tabs {
  set_time_limit(2m)
  play(() => {
    group = set_up()
    _ = group.ann.send(pledge(group.openssl, "2028-01", "2028-06"))
    group.ann.open_tab(
      each("/", "/packages/{group.openssl.id}", "/editions/{group.basalt}/preview")
    ).run_random_steps(30)
  })
}

test "a proposal's screen doesn't break under random presses" with scenarios, test_tabs {
  set_time_limit(2m)
  play(() => {
    (group, bo, _) = with_offers()
    reader = if each(true, false) { bo } else { copy group.lead }
    reader.open_tab("/editions/{group.basalt}/proposal").run_random_steps(30)
  })
}

// ## A store that an earlier release saved

// It had no indexes and no rules, and didn't save who sent an invitation.
type EarlierState {
  names: store.Table<Text, UserName> = store.Table(),
  editions: store.Table<Text, state.Edition> = store.Table(),
  versions: store.Table<Text, state.Version> = store.Table(),
}

EarlierState is store.Tables

EarlierState is saved_state.Stored {
  keeps_members = true
  keeps_jobs = true

  fn rules(_before: EarlierState, _after: EarlierState, edit _tx: saved_state.Tx) {}
}

const earlier = saved_state.Database<EarlierState>.new()

// What each run of it saves, with the account whose address is in ADMIN_EMAIL.
table Legacy           | role: Role {
  an_ann               | :maintainer
  an_invitation_to_sam | :lead
  look_alikes          | :maintainer
}

fn Legacy.save(self) {
  with saved_state.Store = earlier.open(state.store_options) {
    members.add_admin_from_env_with(
      "ADMIN_EMAIL",
      "ADMIN_PASSWORD",
      earlier,
      @role.rank(),
      (draft, added) => {
        match self {
          :an_ann => draft.state.names.insert(added.id, "Ann")
          :an_invitation_to_sam => _ = password_reset.invite(
            edit draft.tx,
            "sam@example.com",
            members.allowed_by_app(),
            earlier,
          )
          :look_alikes => draft.state.add_look_alikes(added.id)
        }
      },
    )
  }
}

// Adds Ann, Basalt and python 3.10. The second time, each ends in a blank Braille cell.
fn EarlierState.add_look_alikes(edit self, user_id: Str) {
  (id, ending) = if @names.size() == 0 { ("first", "") } else { ("second", "\u{2800}") }
  @names.insert(user_id, "Ann{ending}")
  @editions.insert(id, state.Edition { name: "Basalt{ending}", promised_until: month("2028-06") })
  @versions.insert(id, state.Version {
    package: "python",
    number: "3.10{ending}",
    upstream_until: month("2026-10"),
    note: "",
    edition_ids: [id],
  })
}

fn earlier_release(program: Str) -> u8 {
  (Legacy.from_name(program) else never).save() catch e { panic("{e}") }
  0
}

// Runs the earlier release once for each account, and then the scene, which has to start the
// server.
fn play_after(legacy: Legacy, accounts: List<Text>, scene: fn()) {
  scenarios.run(main, autostart: false, other_programs: earlier_release, () => {
    for name in accounts {
      settings = "ADMIN_EMAIL={name}@example.com ADMIN_PASSWORD=a-password"
      expect run_command(settings, program: legacy.name).exit_code == 0
    }

    scene()
  })
}

test "a store with two people of one name starts, and both can work and take a free name"
    with scenarios {
  play_after(:an_ann, ["ann", "anna"], () => {
    start(["ADMIN_EMAIL=lead@example.com", "ADMIN_PASSWORD=a-password"])
    lead = signed_in("lead")
    basalt = lead.send(Server.editions.add("Basalt", month("2028-06")))
    python = list_version(lead, "python 3.10", "2026-10", [basalt])
    for ann in [signed_in("ann"), signed_in("anna")] {
      _ = ann.send(pledge(python, "2027-03", "2028-06"))
      expect ann.send(renaming("Ann", "Ann")) == "Ann"
    }

    expect lead.send(Server.plans.version(python.id)).version.pledges.map(it => it.maintainer)
      == ["Ann", "Ann"]
    either = signed_in(each("ann", "anna"))
    expect either.send(renaming("Ann", "Ann B")) == "Ann B"
    expect either.send(renaming("Ann B", "Ann")) fails e and e.message == "That name is taken."
  })
}

test "an invitation from before senders were saved outlasts its sender" with scenarios {
  play_after(:an_invitation_to_sam, ["lee"], () => {
    since = checkpoint()
    start(usual_settings())
    (lead, sams) = (signed_in("lead"), mailed_code("sam", since))
    lead.send(Server.people.set_disabled(id_of(lead, "lee"), true))
    expect accepts(sams) and deeds(lead).is_empty()
  })
}

test "names that were saved with hidden characters stay, and stop nothing but a new one like them"
    with scenarios {
  play_after(:look_alikes, ["ann", "anna"], () => {
    start(usual_settings())
    (lead, anna) = (signed_in("lead"), signed_in("anna"))
    expect lead.send(Server.people.list()).map(it => it.name)
      == ["Ann", "Ann\u{2800}", "Release lead"]
    expect lead.send(Server.plans.current()).versions.map(it => it.title())
      == ["python 3.10", "python 3.10\u{2800}"]

    expect anna.send(renaming("Ann\u{2800}", "Ann\u{2800}")) == "Ann\u{2800}"
    expect anna.send(renaming("Ann\u{2800}", "ANN\u{2800}")) fails e and e.kind is :invalid
    expect anna.send(renaming("Ann\u{2800}", "Cy")) == "Cy"
    lead.send(new_promise(lead, "second", "2028-12"))
    expect anna.send(Server.pasted_lists.add("first", "python 3.10\u{2800} 2026-10")) == 1

    seen = lead.send(Server.plans.version("second")).version.details()
    expect anna.send(editing(anna, "second", it => { it.package = "ruby" })) fails e
      and e.kind is :invalid

    later = VersionDetails { ..seen, upstream_until: month("2027-10") }
    expect anna.send(editing(anna, "second", it => { it = later })) == later
    anna.send(Server.versions.remove("second", Seen.of(later)))
    expect lead.send(Server.plans.current()).versions.map(it => it.title()) == ["python 3.10"]
  })
}
