import calls { Edit }
import test_tabs { css }
import server/scenarios { TestClient }
import ../share/months { month }
import ../share/plan { VersionDetails }
import ./account { joined }
import ./editions
import ./history
import ./main { play }
import ./pasted_lists
import ./people { renaming }
import ./plans
import ./pledges { pledge }
import ./proposals { deeds }
import ./versions { set_up }

const has_control = "A name can't have a control character, such as a tab or a line break."
const has_direction = "A name can't have a hidden character that sets the direction of text."
const has_braille = "A name can't have a blank Braille cell, which looks like a space."
const is_invisible = "A name needs something visible in it."

fn all_that_is_saved(lead: TestClient) -> (plan.Plan, List<people.Person>, List<Text>) {
  (lead.send(Server.plans.current()), lead.send(Server.people.list()), deeds(lead))
}

test "a name that hidden characters would make read as another is refused, with the reason"
    with scenarios {
  play(() => {
    (group, bo) = (set_up(), joined("Bo"))
    _ = group.ann.send(pledge(group.picked(group.python), "2027-03", "2027-06"))
    before = all_that_is_saved(group.lead)

    expect bo.send(renaming("Bo", "Ann\u{2800}")) fails e and e.message == has_braille
    expect bo.send(renaming("Bo", "\u{202e}nnA")) fails e and e.message == has_direction
    seen = group.version(group.python).details()
    reversing = Edit.of(seen, VersionDetails { ..seen, number: "3.\u{202e}10" })
    expect bo.send(Server.versions.update(group.python, reversing)) fails e
      and e.message == has_direction
    expect bo.send(Server.pasted_lists.add(group.basalt, "python 3.10\u{2800} 2026-10")) fails e
      and e.message == "Line 1: {has_braille}"
    expect group.lead.send(Server.editions.add("\u{200b}", month("2029-06"))) fails e
      and e.message == is_invisible
    expect all_that_is_saved(group.lead) == before

    for (was, name) in [("Bo", "Zoë"), ("Zoë", "李明"), ("李明", "דנה")] {
      expect bo.send(renaming(was, name)) == name
    }
  })
}
