import ../../share/months { month }

type Space = plain | doubled | no_break | mixed

fn Space.written(self) -> Str { [" ", "  ", "\u{a0}", " \u{3000} "][Int(self)] }

type Word = apache | httpd | lts | python

// A search's words, each with the spaces before it, and then any at its end.
data Search {
  words: [(Space, Word); 3],
  count: Int where 0 <= it <= 3,
  has_first_space: Bool,
  last_space: Space?,
}

fn Search.typed(self) -> Text {
  spaced = @words[..@count].map(((space, word)) => "{space.written()}{word.name}").join("")
  start = if @has_first_space { spaced[..] } else { unicode.trim(spaced) }
  "{start}{@last_space?.written() else ""}"
}

test "a search matches just the versions that have its words in a row, however either is spaced" (
  in_name: Space,
  search: Search,
) {
  version = Version {
    id: "apache",
    package: "Apache{in_name.written()}httpd",
    number: "LTS",
    upstream_until: month("2027-12"),
    editions: [],
  }

  is_in_name = match search.words[..search.count].map(it => it.1) {
    []
      | [:apache]
      | [:httpd]
      | [:lts]
      | [:apache, :httpd]
      | [:httpd, :lts]
      | [:apache, :httpd, :lts] => true
    else => false
  }

  expect matches(version, single_spaced(search.typed())) == is_in_name
}
