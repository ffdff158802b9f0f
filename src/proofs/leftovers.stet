// Why the lead's list of versions may come in any order.
part of leftovers

proof fn sorting_shows_the_same_ids(found: [Text], told: [Text]) {
  claim if found.all_distinct(it => it)
      and told.all_distinct(it => it)
      and every id: Text { told.has(id) == found.has(id) } {
    found.sorted() == told.sorted()
  }

  (a, b) = (found.sorted(), told.sorted())
  permutation_distinct(a, found, it => it)
  permutation_distinct(b, told, it => it)
  prove every id: Text { a.has(id) == found.has(id) and b.has(id) == told.has(id) }
  if found.all_distinct(it => it)
      and told.all_distinct(it => it)
      and every id: Text { told.has(id) == found.has(id) } {
    same_members_sorted(a, b, (x, y) => x < y)
  }
}
