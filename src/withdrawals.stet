// Takes back everything that a member has sent so far. The results themselves stay as they are.
part of state

// Ids sort in the order that they were made.
pub fn State.is_withdrawn(self, tester: Str, id: Str) -> Bool {
  @withdrawals.read(tester, last => id <= last) else false
}

// Returns how many results are newly withdrawn.
pub fn State.withdraw(edit self, tester: Str) -> Int {
  keys = @results.all_by(it => it.tester).under(tester).keys()
  fresh = keys.filter(((_, id)) => not @is_withdrawn(tester, id))
  last = fresh.map(((_, id)) => copy id).max() else return 0
  @withdrawals.put(tester, last)
  for slug in Set.of(fresh.map(((slug, _)) => copy slug)) {
    left = @findings_left(slug)
    _ = @pages.update(slug, page => page.recount(left))
  }

  fresh.size
}

// What the page's results show, apart from those that are withdrawn.
fn State.findings_left(self, slug: Str) -> List<Finding> {
  var left = List<Finding>()
  for row in @results.all().under(slug) {
    ((_, id), found) = (row.key(), row.value())
    if not @is_withdrawn(found.tester, id) {
      left.push(Finding { id, revision: found.revision, verdict: found.verdict })
    }
  }

  left
}
