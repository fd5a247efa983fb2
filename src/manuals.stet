// The pages in a scope, in the order that they deserve a test, and ready to be searched.
import ./pages { Page, Scope, Status }
import ./search { Graph }

// The longest chain that anyone is given.
pub const max_chain = 24

pub data Entry { slug: Text, page: Page, status: Status }

// A page has the same position in both fields.
pub type Manual { pub readonly entries: List<Entry>, pub readonly graph: Graph }

pub fn Manual.new(take listed: List<(Text, Page)>, now: Moment, scope: Scope = :overall) -> Manual {
  // It has just the listed pages that are in the scope, with their statuses there.
  claim every entry in result.entries {
    entry.page.status_in(scope) == entry.status
      and any item in old listed { item.0 == entry.slug and identical(item.1, entry.page) }
  }

  claim every item in old listed {
    item.1.status_in(scope) is none
      or any entry in result.entries { item.0 == entry.slug and identical(item.1, entry.page) }
  }

  var entries = List<Entry>(), graph = Graph()
  for (slug, page) in take listed {
    status = page.status_in(scope) else continue
    entries.push(Entry { slug, page, status })
  }

  entries.sort_by(entry => (-entry.page.priority(now), -entry.page.views, entry.slug[..]))
  for entry in entries { graph.add(entry.page.effects) }
  Manual { entries, graph }
}

// The positions of the pages that pass the test, most deserving first.
pub fn Manual.positions(self, test: fn(Entry) -> Bool) -> List<Int> {
  var found = List<Int>()
  for at, entry in @entries {
    if test(entry) { found.push(at) }
  }

  found
}
