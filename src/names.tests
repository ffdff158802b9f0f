// These give names to the whole server. share/names.stet says what makes one.
import calls { Edit }
import test_tabs { BrowserTab }
import server/scenarios { TestClient }
import ../share/months { month }
import ../share/plan { VersionDetails }
import ./account
import ./editions
import ./main { play }
import ./pasted_lists
import ./people
import ./plans
import ./scenes { Group, deeds, joined, pledge, renaming, set_up, signed_in }
import ./versions

const has_control = "A name can't have a control character, such as a tab or a line break."
const has_direction = "A name can't have a hidden character that sets the direction of text."
const has_braille = "A name can't have a blank Braille cell, which looks like a space."
const is_invisible = "A name needs something visible in it."

fn all_that_is_saved(lead: TestClient) -> (plan.Plan, List<people.Person>, List<Text>) {
  (lead.send(Server.plans.current()), lead.send(Server.people.list()), deeds(lead))
}

test "a name that hidden characters would make read as another is refused, with the reason"
    with scenarios {
  play(() => {
    (group, bo) = (set_up(), joined("Bo"))
    _ = group.ann.send(pledge(group.python, "2027-03", "2027-06"))
    before = all_that_is_saved(group.lead)

    expect bo.send(renaming("Bo", "Ann\u{2800}")) fails e and e.message == has_braille
    expect bo.send(renaming("Bo", "\u{202e}nnA")) fails e and e.message == has_direction
    reversing = group.editing(group.python, it => { it.number = "3.\u{202e}10" })
    expect bo.send(reversing) fails e and e.message == has_direction
    expect bo.send(Server.pasted_lists.add(group.basalt, "python 3.10\u{2800} 2026-10")) fails e
      and e.message == "Line 1: {has_braille}"
    expect group.lead.send(Server.editions.add("\u{200b}", month("2029-06"))) fails e
      and e.message == is_invisible
    expect all_that_is_saved(group.lead) == before

    for (was, name) in [("Bo", "Zoë"), ("Zoë", "李明"), ("李明", "דנה")] {
      expect bo.send(renaming(was, name)) == name
    }
  })
}

type Way =
  | invitation
  | own_name
  | new_edition
  | edition_name
  | new_package
  | new_number
  | edited_package
  | edited_number
  | pasted_package
  | pasted_number

fn Way.give(self, group: Group, name: Str) {
  (lead, seen) = (group.lead, group.version(group.nginx).details())
  match self {
    :invitation => lead.send(Server.people.invite(name, "cy@example.com", :observer))
    :own_name => _ = group.ann.send(renaming("Ann", name))
    :new_edition => _ = lead.send(Server.editions.add(name, month("2029-06")))
    :edition_name => _ = lead.send(Server.editions.rename(group.chert, Edit.of("Chert", name)))
    :new_package => _ = lead.send(Server.versions.add(VersionDetails { ..seen, package: name }))
    :new_number => _ = lead.send(Server.versions.add(VersionDetails { ..seen, number: name }))
    :edited_package => _ = lead.send(group.editing(group.nginx, it => { it.package = name }))
    :edited_number => _ = lead.send(group.editing(group.nginx, it => { it.number = name }))
    :pasted_package =>
      _ = lead.send(Server.pasted_lists.add(group.chert, "zlib\t1.3\t2028-01\n{name}\t1\t2028-01"))
    :pasted_number =>
      _ = lead.send(Server.pasted_lists.add(group.chert, "zlib 1.3 2028-01\nxz {name} 2028-01"))
  }
}

test "every way of giving a name refuses those that have a flaw, says why, and saves nothing"
    with scenarios {
  play(() => {
    (group, way) = (set_up(), Way.all[each(0..Way.all.size)])
    before = all_that_is_saved(group.lead)
    for (name, reason) in [
      ("a\u{0}b", has_control),
      ("ab\u{9f}", has_control),
      ("\u{2067}ab", has_direction),
      ("ab\u{200f}", has_direction),
      ("a\u{2800}b", has_braille),
      ("\u{2800}", has_braille),
      ("\u{2063}", is_invisible),
      ("\u{ad}\u{3164}", is_invisible),
    ] {
      expect way.give(group, name) fails e and e.message.ends_with(reason)
    }

    expect all_that_is_saved(group.lead) == before

    // Persian is written with a non-joiner, which is hidden but harmless.
    way.give(group, "علی\u{200c}رضا")
    expect all_that_is_saved(group.lead) != before
  })
}

test "a pasted line is refused for a hidden character, even if it would share a listed version"
    with scenarios {
  play(() => {
    group = set_up()
    expect group.ann.send(
      Server.pasted_lists.add(group.chert, "python 3.\u{202e}10 2026-10")
    ) fails e and e.message == "Line 1: {has_direction}"
  })
}

test "a form says why a name is refused, and keeps what was typed" with scenarios, test_tabs {
  play(() => {
    (name, reason) =
      each(("Ann\u{2800}", has_braille), ("\u{200b}", is_invisible), ("\u{feff}", is_invisible))
    tab = signed_in("lead").open_tab("/account")
    tab.type("Your name", name)
    tab.click("Change name")
    expect tab.is_visible(reason) and tab.value("Your name") == name

    tab.click("Editions")
    tab.click("Add an edition")
    tab.type("Name", name)
    tab.type("Promised through", "2029-06")
    tab.click("Add")
    expect tab.is_visible(reason) and tab.value("Name") == name
  })
}

// ## Lengths

table Field | label: Str  | limit: Size | refusal: Str {
  person    | "Your name" | 100         | "Enter a name of up to 100 characters."
  edition   | "Name"      | 60          | "Enter a name of up to 60 characters."
  package   | "Package"   | 80          | "Enter a package of up to 80 characters."
  number    | "Version"   | 40          | "Enter a version of up to 40 characters."
  note      | "Your note" | 300         | "Keep the note to 300 characters."
}

// Opens the field's form, with any others filled in. This also returns the button that sends it.
fn Field.open_form(self, group: Group) -> (BrowserTab, Text) {
  match self {
    :person => (group.ann.open_tab("/account"), "Change name")
    :edition => {
      tab = group.lead.open_tab("/editions")
      tab.click("Add an edition")
      tab.type("Promised through", "2029-06")
      (tab, "Add")
    }
    :package | :number => {
      tab = group.ann.open_tab("/packages/{group.nginx.id}")
      tab.click("Edit")
      (tab, "Save")
    }
    :note => {
      tab = group.ann.open_tab("/packages/{group.python.id}")
      tab.click("Pick Mar 2027 – Jun 2028")
      (tab, "Pledge these months")
    }
  }
}

fn Field.saved(self, group: Group) -> Text {
  match self {
    :person => group.ann.send(Server.account.me()).name
    :edition => copy group.ann.send(Server.plans.current()).editions[2].name
    :package => group.version(group.nginx).package
    :number => group.version(group.nginx).number
    :note => copy group.version(group.python).pledges[0].note
  }
}

test "a form takes as many letters as its limit, however many bytes they are, and refuses one more"
    with scenarios, test_tabs {
  play(() => {
    (group, field) = (set_up(), each(Field.all))
    (before, (tab, button)) = (all_that_is_saved(group.lead), field.open_form(group))
    tab.type(field.label, "é".repeat(field.limit + 1))
    tab.click(button)
    expect tab.is_visible(field.refusal) and all_that_is_saved(group.lead) == before

    tab.type(field.label, "é".repeat(field.limit))
    tab.click(button)
    expect field.saved(group) == "é".repeat(field.limit)
  })
}
