import csv
import test_tabs { css }
import server/scenarios
import ./main { play }
import ./plans
import ./scenes { invited, set_up }

test "a pasted line may use spaces, commas or tabs" {
  line = each(
    "Apache httpd 2.4 2030-01",
    " Apache httpd, 2.4,2030-01\r",
    "Apache httpd\t2.4\t2030-01",
    "\tApache httpd 2.4\u{a0}2030-01",
    "Apache httpd\t\t2.4\t2030-01\t",
    "Apache httpd,\t2.4,\t2030-01,",
    "\"Apache httpd\", \"2.4\", \"2030-01\"",
  )
  parsed = parse(line) else never
  expect "{parsed.package}|{parsed.number}|{parsed.upstream_until}" == "Apache httpd|2.4|2030-01"
}

test "a pasted line needs all three parts" {
  expect parse(each(",", "2030-01", "zlib 2030-01", "zlib 1.3", "zlib 1.3 2030-13")) is none
}

// What can come between the words of one cell.
type Joint = nothing | space | comma | quote

fn cell(first: Str, joint: Joint, second: Str) -> Text {
  "{first}{["", " ", ",", "\""][Int(joint)]}{second}"
}

fn exported(cells: [Text], separator: csv.Separator) -> Text {
  var writer = csv.Writer.for_programs(separator)
  writer.write_row(cells)
  Text(writer.take_text().lines()[0])
}

test "a row of three cells reads back as it was written, and any other is refused" (
  in_package: Joint,
  in_number: Joint,
  last: Month,
  released: Month,
) {
  separator = each<csv.Separator>(',', '\t')
  (package, number) = (cell("Temurin", in_package, "JDK"), cell("8", in_number, "1"))
  parsed = parse(exported([package, number, "{last}"], separator))
  expect parsed == Version { package, number, upstream_until: last, note: "", edition_ids: [] }

  misfit = each<List<Text>>(
    [package, "", "{last}"],
    ["", number, "{last}"],
    [package, number, "{released}", "{last}"],
    ["base", package, number, "{last}"],
  )
  expect parse(exported(misfit, separator)) is none
}

test "a spreadsheet's columns are kept as they are, or else the list is refused" with scenarios {
  play(() => {
    group = set_up()
    for line in ["openssl\t3.0\t2021-09\t2027-09", "Apache httpd\t\t2027-12"] {
      expect group.ann.send(Server.pasted_lists.add(group.chert, line)) fails e
        and e.message.starts_with("Line 1: Write a package, a version and a month")
    }

    list = "Java\t8 LTS\t2027-12\nvim\t9.0,1\t2028-01\n\"python\",\"3.10\",2026-10"
    expect group.ann.send(Server.pasted_lists.add(group.chert, list)) == 3
    in_chert = group.ann.send(Server.plans.current()).versions_in(group.chert)
    expect in_chert.map(it => "{it.package}|{it.number}")
      == ["Java|8 LTS", "openssl|3.0", "python|3.10", "vim|9.0,1"]
  })
}

test "a pasted list shares the versions that are already listed, and is added whole or not at all"
    with scenarios, test_tabs {
  play(() => {
    group = set_up()
    tab = group.ann.open_tab("/editions/{group.chert}")
    tab.click("Add versions")
    tab.type("Package versions, one on each line", "zlib 1.3 2028-06\n\nPython 3.10 2027-10")
    tab.click("Add them")
    expect tab.has_text(
      css("dialog"),
      "Line 3: It's already listed with upstream fixes through 2026-10.",
    )
    expect group.ann.send(Server.plans.current()).versions.size == 3

    tab.type(
      "Package versions, one on each line",
      "# Base\nzlib 1.3 2028-06\nPython 3.10 2026-10\nzlib 1.3 2028-06",
    )
    tab.click("Add them")
    expect tab.is_visible("Added 2 versions to Chert.")
    expect group.ann.send(Server.plans.current()).versions.map(it => it.edition_names())
      == ["Basalt", "Basalt, Chert", "Basalt, Chert", "Chert"]
    expect tab.texts(css(".figure")) == ["43", "0", "43"]
  })
}

test "an observer can't paste a list" with scenarios, test_tabs {
  play(() => {
    (group, (observer, _)) = (set_up(), invited("olga", :observer))
    expect not observer.open_tab("/editions/{group.chert}").is_visible("Add versions")
    expect observer.send(Server.pasted_lists.add(group.chert, "zlib 1.3 2028-06")) fails e
      and e.kind is :forbidden
  })
}
