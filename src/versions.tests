import tasks
import test_tabs { css }
import server/scenarios { wait }
import ../share/months { month }
import ./main { play }
import ./scenes { details_of, invited, joined, list_version, rows_of, set_up }

test "a version is listed once, however it's spelled" with scenarios {
  play(() => {
    group = set_up()
    again = VersionDetails { package: " OpenSSL", number: "3.0 ", upstream_until: month("2030-01") }
    expect group.ann.send(Server.versions.add(again)) fails e
      and e.message.starts_with("openssl 3.0 is already listed.")
    expect group.ann.send(group.editing(group.nginx, it => { it = again })) fails e
      and e.message.starts_with("openssl 3.0 is already listed.")
  })
}

test "a version that reads just like one that's listed isn't listed again" with scenarios {
  play(() => {
    group = set_up()
    java = VersionDetails { package: "Temurin JDK", number: "8", upstream_until: month("2027-12") }
    _ = group.ann.send(Server.versions.add(java))

    // Text that's copied from a web page often has a no-break space, or one of no width.
    again = each(
      VersionDetails { ..java, package: "Temurin\u{a0}JDK" },
      VersionDetails { ..java, package: "Temurin JDK\u{200b}" },
      VersionDetails { ..java, package: "Temurin", number: "JDK 8" },
    )
    expect group.ann.send(Server.versions.add(again)) fails e
      and e.message.starts_with("Temurin JDK 8 is already listed.")
  })
}

test "when three maintainers list the same version at once, one succeeds" with scenarios {
  play(() => {
    maintainers = ["ann", "bo", "cy"].map(name => joined(name))
    simulate(only: [], () => {
      adding = Server.versions.add(details_of("zlib 1.3", "2029-01", []))
      replies = tasks.map_index(3, i => maintainers[i].post_call(adding))
      expect replies.count(reply => reply.status() == 200) == 1
    })
  })
}

test "a version's editions have to exist, and each is kept once" with scenarios {
  play(() => {
    group = set_up()
    expect group.ann.send(Server.versions.add(details_of("zlib 1.3", "2029-01", ["gone"]))) fails e
      and e.message.starts_with("One of those editions has been removed.")
    zlib = list_version(group.ann, "zlib 1.3", "2029-01", [group.chert, group.chert])
    expect group.version(zlib).editions.map(it => it.name) == ["Chert"]
  })
}

test "a screen that's out of date can't edit or remove a version" with scenarios {
  play(() => {
    group = set_up()
    seen = group.version(group.nginx).details()
    late = group.editing(group.nginx, it => { it.upstream_until = month("2031-01") })
    corrected = VersionDetails { ..seen, upstream_until: month("2027-12") }
    _ = group.ann.send(group.editing(group.nginx, it => { it = corrected }))

    expect group.lead.send(late) fails e and e.code == "changed_elsewhere"
    expect group.lead.send(Server.versions.remove(group.nginx.id, Seen.of(seen))) fails e
      and e.code == "changed_elsewhere"
    expect group.version(group.nginx).details() == corrected
  })
}

test "an observer sees the versions, but can't add, edit or remove one" with scenarios {
  play(() => {
    (group, (observer, _)) = (set_up(), invited("olga", :observer))
    expect observer.send(Server.plans.current()).versions.map(it => it.title())
      == ["nginx 1.26", "openssl 3.0", "python 3.10"]

    (seen, zlib) = (group.version(group.nginx).details(), details_of("zlib 1.3", "2029-01", []))
    expect observer.send(Server.versions.add(zlib)) fails e and e.kind is :forbidden
    expect observer.send(group.editing(group.nginx, it => { it = zlib })) fails e
      and e.kind is :forbidden
    expect observer.send(Server.versions.remove(group.nginx.id, Seen.of(seen))) fails e
      and e.kind is :forbidden
  })
}

// ## Through the page

test "a maintainer lists a version, and the table shows what each has left to carry"
    with scenarios, test_tabs {
  play(() => {
    tab = set_up().ann.open_tab("/packages")
    tab.click("List a version")
    tab.type("Package", "zlib")
    tab.type("Version", "1.3")
    tab.type("Last month of upstream fixes", "next June")
    tab.click("Chert")
    tab.click("List it")
    expect tab.has_text(css("dialog"), "such as 2031-06") and tab.value("Package") == "zlib"
    tab.type("Last month of upstream fixes", "2028-06")
    tab.click("List it")

    expect rows_of(tab) == [
      "nginx 1.26 | Basalt | Mar 2029 | 0 | 0 | Nothing to carry",
      "openssl 3.0 | Basalt, Chert | Sep 2027 | 15 | 15 | Gap ahead",
      "python 3.10 | Basalt | Oct 2026 | 16 | 16 | Uncovered now",
      "zlib 1.3 | Chert | Jun 2028 | 6 | 6 | Gap ahead",
    ]
  })
}

test "a maintainer edits a version, and then removes it" with scenarios, test_tabs {
  play(() => {
    tab = set_up().ann.open_tab("/packages")
    tab.click("openssl 3.0")
    expect tab.is_visible("Ours alone for 15 months in all: Oct 2027 – Dec 2028.")
    tab.click("Edit")
    tab.type("Last month of upstream fixes", "2026-12")
    tab.click(css("dialog label", text: "Chert"))
    tab.click("Save")
    expect tab.is_visible("Ours alone for 18 months in all: Jan 2027 – Jun 2028.")
    expect tab.texts(css(".figure")) == ["Dec 2026", "16", "0", "16"]

    tab.click("Remove")
    tab.click("Remove it")
    expect tab.texts(css(".row-link")) == ["nginx 1.26", "python 3.10"]
  })
}

test "an edit of a version's number and its note is one entry in the history"
    with scenarios, test_tabs {
  play(() => {
    group = set_up()
    tab = group.ann.open_tab("/packages/{group.nginx.id}")
    expect tab.is_visible("Upstream fixes it for as long as we've promised it.")
    tab.click("Edit")
    tab.type("Version", "1.28")
    tab.type("Note", "From its site")
    tab.click("Save")
    tab.click("History")
    expect tab.texts(css(".deed"))[..2] == [
      "Ann edited nginx 1.26: now called nginx 1.28; a new note",
      "Ann listed nginx 1.26, with upstream fixes through Mar 2029",
    ]
  })
}

test "the search on Packages finds a month as it's shown" with scenarios, test_tabs {
  play(() => {
    tab = set_up().ann.open_tab("/packages")
    tab.type("Search", each("Sep 2027", "2027-09"))
    wait(2s)
    expect tab.texts(css(".row-link")) == ["openssl 3.0"]
  })
}
