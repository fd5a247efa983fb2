// All the pages, in the order that they deserve a test, and ready to be searched.
import ./pages { Page }
import ./search { Graph }

// The longest chain that anyone is given.
pub const max_chain = 24

pub data Entry { slug: Text, page: Page }

// A page has the same position in both fields.
pub type Manual { pub readonly entries: List<Entry>, pub readonly graph: Graph }

pub fn Manual.new(take listed: List<(Text, Page)>, now: Moment) -> Manual {
  // It has just the pages that were listed.
  claim every entry in result.entries {
    any item in old listed { item.0 == entry.slug and item.1 == entry.page }
  }

  claim every item in old listed {
    any entry in result.entries { item.0 == entry.slug and item.1 == entry.page }
  }

  var entries = List<Entry>(), graph = Graph()
  for (slug, page) in take listed { entries.push(Entry { slug, page }) }
  entries.sort_by(entry => (-entry.page.priority(now), -entry.page.views, entry.slug[..]))
  for entry in entries { graph.add(entry.page.effects) }
  Manual { entries, graph }
}

// The positions of the pages that pass the test, most deserving first.
pub fn Manual.positions(self, test: fn(Entry) -> Bool) -> List<Int> {
  var found = List<Int>()
  for at, entry in @entries {
    if test(entry) { found.push(at) }
  }

  found
}
