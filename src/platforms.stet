// The platforms that pages list.
part of state

// Every platform that some page lists, sorted. This reads one page for each.
pub fn State.platforms(self) -> List<Platform> {
  var found = List<Platform>()
  loop {
    last = found.last() else ""
    [page] = @pages.all_by(it => it.platform).after(last).limit(1).values() else return found
    next = page.platforms.keys().filter(name => name > last).min()
    found.push(next else panic("a page is indexed by the platforms that it lists"))
  }
}

// Replaces the page's list, and counts its results so far on each of those platforms.
pub fn State.set_platforms(edit self, slug: Str, names: [Platform]) {
  live = @live_findings(slug)
  _ = @pages.update(slug, page => page.set_platforms(names, live))
}
