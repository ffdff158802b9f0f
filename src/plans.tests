// These read the timeline back, and compare it with answers that were worked out by hand.
import calls { Seen }
import test_tabs { BrowserTab, css }
import server/scenarios { becomes_true }
import ./editions
import ./main { play }
import ./pasted_lists
import ./scenes { joined, list_version, place_of, pledge, renaming, set_up, signed_in }

test "an empty plan says how to begin" with scenarios, test_tabs {
  play(() => {
    tab = signed_in("lead").open_tab("/")
    tab.click("1. Enter the editions")
    expect tab.address() == "/editions"
  })
}

test "the timeline draws each stretch in its place, and counts a shared version once"
    with scenarios, test_tabs {
  play(() => {
    group = set_up()
    _ = group.ann.send(pledge(group.openssl, "2028-01", "2028-06"))
    _ = joined("Bo").send(pledge(group.openssl, "2028-04", "2028-09"))
    tab = group.ann.open_tab("/")
    expect tab.texts(css(".figure")) == ["31", "9", "22", "Now"]
    expect tab.texts(css(".detail"))[3] == "python 3.10"
    expect tab.texts(css(".years span")) == ["2027", "2028"]
    expect tab.texts(css(".version-lane > a")) == ["python 3.10", "openssl 3.0"]
    expect tab.texts(css(".lane-figure")) == ["Jun 2028", "Dec 2028", "2 versions", "16", "6"]

    // The chart has 24 months, so three of them are 12.5% of it.
    expect place_of(tab, "Promised through Jun 2028") == "left:0%;width:75%"
    expect place_of(tab, "Upstream through Sep 2027") == "left:0%;width:37.5%"
    expect place_of(tab, "Gap: Oct 2027 – Dec 2027") == "left:37.5%;width:12.5%"
    expect place_of(tab, "Ann: Jan 2028 – Jun 2028") == "left:50%;width:25%"
    expect place_of(tab, "Bo: Apr 2028 – Sep 2028") == "left:62.5%;width:25%"
    expect place_of(tab, "Gap: Nov 2026 – Jun 2028") == "left:0%;width:75%"
    expect tab.texts(css(".bar.care-mine")) == ["Ann"]

    for column in [
      "Sep 2027: 1 alone, 1 in gaps",
      "Oct 2027: 2 alone, 2 in gaps",
      "Jun 2028: 2 alone, 1 in gaps",
      "Jul 2028: 1 alone, 0 in gaps",
    ] {
      expect tab.count(css(".column[aria-label='{column}']")) == 1
    }

    pledged_in_july = css("[aria-label='Jul 2028: 1 alone, 0 in gaps'] .care-pledged")
    expect tab.attribute(pledged_in_july, "style")?.contains("50%") == true
    open_in_june = css("[aria-label='Jun 2028: 2 alone, 1 in gaps'] .care-gap")
    expect tab.attribute(open_in_june, "style")?.contains("50%") == true

    // The present month is marked two months in.
    expect tab.attribute(css(".chart"), "style")?.replace(" ", "").contains("--now:8.33") == true
  })
}

test "when the next gap is in more than two versions, the timeline names one and counts the rest"
    with scenarios, test_tabs {
  play(() => {
    group = set_up()
    _ = group.ann.send(Server.pasted_lists.add(group.basalt, "zlib 1.3 2026-01\nxz 5.6 2026-01"))
    tab = group.ann.open_tab("/")
    expect tab.texts(css(".figure")) == ["63", "0", "63", "Now"]
    expect tab.texts(css(".detail"))[3] == "python 3.10 and 2 more"
  })
}

test "pledges that overlap are drawn one below another, so that each one's end shows"
    with scenarios, test_tabs {
  play(() => {
    (group, bo) = (set_up(), joined("Bo"))
    _ = bo.send(pledge(group.openssl, "2028-01", "2028-06"))
    _ = group.ann.send(pledge(group.openssl, "2028-05", "2028-09"))
    _ = joined("Cy").send(pledge(group.openssl, "2028-06", "2028-06"))
    _ = bo.send(pledge(group.openssl, "2028-07", "2028-07"))
    tab = group.lead.open_tab("/?search=openssl")
    expect tab.texts(css(".tier:nth-child(1) .care-pledged")) == ["Bo", "Bo"]
    expect tab.texts(css(".tier:nth-child(2) .bar")) == ["Ann"]
    expect tab.texts(css(".tier:nth-child(3) .bar")) == ["Cy"] and tab.count(css(".tier")) == 3
    expect place_of(tab, "Bo: Jan 2028 – Jun 2028") == "left:50%;width:25%"

    bars = tab.bounding_boxes(css(".version-lane .care-pledged"))
    for i, bar in bars { expect not bars[..i].any(other => other.overlaps(bar)) }
  })
}

test "the figures follow the filters, and an edition's stop at its own promise"
    with scenarios, test_tabs {
  play(() => {
    group = set_up()
    _ = group.ann.send(pledge(group.python, "2027-03", "2028-06"))
    tab = group.ann.open_tab("/")
    tab.type("Edition", "Basalt")
    expect tab.texts(css(".figure")) == ["25", "16", "9", "Oct 2027"]
    tab.type("Show", "With gaps")
    expect tab.texts(css(".version-lane > a")) == ["openssl 3.0"]
    tab.type("Show", "Pledged by you")
    expect tab.texts(css(".figure")) == ["16", "16", "0", "None"]
    tab.type("Find a package", "ssl")
    expect tab.is_visible("No version that matches has any months left for us to carry alone.")
  })
}

test "stray spaces, in the search or in a name, don't hide a version's gaps"
    with scenarios, test_tabs {
  play(() => {
    group = set_up()
    _ = group.ann.send(Server.pasted_lists.add(group.basalt, "Apache  httpd\t2.4\t2026-01"))
    tab = group.ann.open_tab("/")
    for (search, found) in [
      ("python 3.10 ", "python 3.10"),
      (" python", "python 3.10"),
      ("python  3.10", "python 3.10"),
      ("Apache httpd", "Apache httpd 2.4"),
    ] {
      tab.type("Find a package", search)
      expect tab.texts(css(".version-lane > a")) == [found]
      expect tab.texts(css(".figure")) == ["16", "0", "16", "Now"]
    }
  })
}

const no_match = "No version matches the search"

test "a search that matches no version says so, and gives no all-clear" with scenarios, test_tabs {
  play(() => {
    tab = set_up().ann.open_tab("/")
    tab.type("Find a package", "pyhton")
    expect not tab.is_visible("Nothing is left open") and tab.texts(css(".detail"))[2] == no_match
    expect tab.texts(css(".empty")) == ["{no_match}."]

    // These do match. One has nothing to carry, and the other isn't in Chert.
    for (search, edition) in [("nginx", "All editions"), ("python", "Chert")] {
      tab.type("Find a package", search)
      tab.type("Edition", edition)
      expect tab.is_visible("Nothing is left open") and not tab.has_text(css("main"), no_match)
    }
  })
}

test "the lanes and figures are those of the versions that match, however a search is spaced"
    with scenarios, test_tabs {
  set_time_limit(2m)
  play(() => {
    (group, space) = (set_up(), each(" ", "  ", "\u{a0}", " \u{3000} "))
    _ = group.ann.send(Server.pasted_lists.add(group.basalt, "Apache{space}httpd\tLTS\t2027-12"))
    tab = group.ann.open_tab("/")
    for (search, lanes, in_gaps) in [
      ("_", 3, 37), ("_python_", 1, 16), ("apache httpd_lts", 1, 6), ("apache_lts", 0, 0),
    ] {
      tab.type("Find a package", search.replace("_", space))
      expect tab.count(css(".version-lane")) == lanes
      expect tab.texts(css(".figure"))[2] == "{in_gaps}"
      expect tab.texts(css(".detail"))[2]
        == if lanes == 0 { no_match } else { "Nobody has pledged these" }
    }
  })
}

test "an open timeline shows someone else's pledge" with scenarios, test_tabs {
  play(() => {
    group = set_up()
    tab = group.lead.open_tab("/")
    _ = group.ann.send(pledge(group.python, "2027-03", "2027-05"))
    expect becomes_true(15s, () => tab.texts(css(".figure")) == ["31", "3", "28", "Jun 2027"])
  })
}

const no_such_edition = "That edition no longer exists, so this is the timeline for all editions."

test "a link to the timeline of a removed edition says so, and shows all editions"
    with scenarios, test_tabs {
  play(() => {
    group = set_up()
    tab = group.ann.open_tab("/?edition={group.chert}")
    expect tab.texts(css(".figure"))[0] == "15" and not tab.is_visible(no_such_edition)
    group.lead.send(Server.editions.remove(Seen.of(group.version(group.openssl).editions[1])))
    if each(true, false) { tab.reload() }

    expect becomes_true(15s, () => tab.texts(css(".figure"))[0] == "25")
    expect tab.is_visible(no_such_edition) and chosen(tab, "Edition") == ["All editions"]
    tab.type("Edition", "Basalt")
    expect chosen(tab, "Edition") == ["Basalt"] and not tab.is_visible(no_such_edition)
  })
}

test "whoever opens a link to the timeline, each filter names what the figures are for"
    with scenarios, test_tabs {
  set_time_limit(2m)
  play(() => {
    group = set_up()
    _ = group.ann.send(pledge(group.python, "2027-03", "2028-06"))

    is_ann = each(false, true)
    tab = if is_ann { group.ann.open_tab("/") } else { group.lead.open_tab("/") }

    // These are the months to carry alone in all, in versions with gaps, and in those that Ann has
    // pledged.
    for (id, edition, all, with_gaps, anns) in [
      ("", "All editions", 31, 15, 16),
      (group.basalt[..], "Basalt", 25, 9, 16),
      (group.chert[..], "Chert", 15, 15, 0),
      ("removed", "All editions", 31, 15, 16),
    ] {
      for (show, showing, figure) in [
        ("everything", "Any coverage", all),
        ("gaps", "With gaps", with_gaps),
        ("mine", "Pledged by you", if is_ann { anns } else { 0 }),
      ] {
        tab.visit("/?edition={id}&show={show}")
        expect chosen(tab, "Edition") == [edition] and chosen(tab, "Show") == [showing]
        expect tab.texts(css(".figure"))[0] == "{figure}"
        expect tab.is_visible(no_such_edition) == (id == "removed")
      }
    }
  })
}

// What a filter shows, which is nothing if it's blank.
fn chosen(tab: BrowserTab, filter: Str) -> List<Text> {
  tab.texts(css("select[aria-label='{filter}'] option:checked"))
}

// ## The lanes' labels

// The version numbers that can be read whole, from top to bottom. One that's cut off is "".
fn numbers_shown(tab: BrowserTab) -> List<Text> {
  (labels, target) = (tab.bounding_boxes(css(".version-lane > a")), css(".version-number"))
  (numbers, boxes) = (tab.texts(target), tab.bounding_boxes(target))
  List.filled_by(numbers.size, i => {
    is_inside = boxes[i].x + boxes[i].width <= labels[i].x + labels[i].width + 0.5
    is_whole = not tab.overflows_horizontally(css(".version-number", text: numbers[i]))
    if is_inside and is_whole { copy numbers[i] } else { "" }
  })
}

// A scroll closes a tooltip, so the window has to be tall enough to reach each label without one.
const tall = 1600

fn is_named_when_pointed_at(tab: BrowserTab, label: Str, name: Str) -> Bool {
  tab.hover(label)
  becomes_true(3s, () => tab.texts(css("[role=tooltip]")).any(tip => tip.starts_with(name)))
    and not tab.overflows_horizontally(css("[role=tooltip]"))
}

test "two versions of a package with a long name can be told apart" with scenarios, test_tabs {
  set_time_limit(2m)
  play(() => {
    (group, package) = (set_up(), "libapache2-mod-security2")
    list = "{package} 2.9.5 2027-05\n{package} 2.9.7 2027-11"
    _ = group.ann.send(Server.pasted_lists.add(group.basalt, list))
    tab = group.ann.open_tab("/")
    charts: List<(Text, List<Text>, List<Text>)> = [
      ("/", ["3.10", "2.9.5", "3.0", "2.9.7"], ["16", "13", "15", "7"]),
      (
        "/editions/{group.basalt}/preview?until=2028-12",
        ["2.9.5", "2.9.7", "3.10", "1.26", "3.0"],
        ["6", "6", "6", "0", "0"],
      ),
    ]
    for (address, numbers, figures) in charts {
      tab.visit(address)
      for width in [1920, 800, 390] {
        tab.resize(width, tall)
        for title in ["{package} 2.9.5", "{package} 2.9.7"] {
          expect is_named_when_pointed_at(tab, title, title)
        }

        expect numbers_shown(tab) == numbers
        expect tab.texts(css(".version-lane .lane-figure")) == figures
      }
    }
  })
}

test "whatever the names, a short version number shows, and pointing at a label gives all of it"
    with scenarios, test_tabs {
  set_time_limit(2m)
  letter = each("i", "8", "W", "李")
  (length, number_length) = each((1, 12), (20, 6), (80, 1), (80, 12))
  (package, number) = (letter.repeat(length), letter.repeat(number_length))
  (edition, person) = (letter.repeat(min(length, 60)), letter.repeat(length))
  play(() => {
    (lead, ann) = (signed_in("lead"), joined("Ann"))
    _ = ann.send(renaming("Ann", person))
    edition_id = lead.send(Server.editions.add(edition, months.month("2028-06")))
    version = list_version(ann, "{package} {number}", "2026-10", [edition_id])
    _ = ann.send(pledge(version, "2027-03", "2027-06"))

    tab = ann.open_tab("/")
    tab.resize(1920, tall)
    for address in [Text("/"), "/editions/{edition_id}/preview?until=2028-12"] {
      tab.visit(address)
      expect is_named_when_pointed_at(tab, css(".edition-lane > a"), edition)
      expect is_named_when_pointed_at(tab, css(".version-lane > a"), "{package} {number}")
      for width in [390, 800, 1920] {
        tab.resize(width, tall)
        expect numbers_shown(tab) == [number] and not tab.overflows_horizontally(css(".chart"))
      }
    }

    tab.visit("/pledges")
    expect is_named_when_pointed_at(tab, css(".workload-lane > b"), person)
  })
}
