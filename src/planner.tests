import ./samples { add_hard_pages, add_page, facts_of, manual_of, now }
import ./state { State }

fn planned(state: State, held: Str = "") -> Text {
  new_chain(manual_of(state), Machine("laptop", facts_of(held), now), _ => false).chain
    .map(step => step.page)
    .join(" ")
}

test "popular and recently edited pages come first, and a chain is short" {
  var state = State {}
  long_ago = 100h * 24
  for n in 0..9 { add_page(edit state, "quiet-{n}", age: long_ago) }
  add_page(edit state, "read", views: 20, age: long_ago)
  add_page(edit state, "popular", views: 50_000, age: long_ago)
  add_page(edit state, "fresh", age: 2h)
  expect planned(state) == "popular fresh read quiet-0 quiet-1"
}

test "what one page destroys is made again for the next" {
  var state = State {}
  add_page(edit state, "install", creates: "installed")
  add_page(edit state, "uninstall", needs: "installed", destroys: "installed", views: 900)
  add_page(edit state, "use", needs: "installed", views: 30)
  add_page(edit state, "mac-only", needs: "mac", views: 9_000)
  expect planned(state) == "install uninstall install use"
}

test "a goal may take up to 24 pages, and no more" {
  var ladder = State {}
  for n in 0..25 {
    add_page(edit ladder, "p{n + 1}", "f{n}", "f{n + 1}", views: n)
  }

  expect planned(ladder, "f0") == List.filled_by(24, n => "p{n + 1}").join(" ")
  expect planned(ladder, "f1").ends_with("p24 p25")
  expect planned(ladder) == "" and planned(State {}) == ""
}

test "pages that are too hard to search don't hold up an easy one" {
  var state = State {}
  add_hard_pages(edit state, 60, views: 1_000)
  add_page(edit state, "easy", needs: "part-7", views: 50)
  expect planned(state).starts_with("part-7 easy")
}

test "forty pages that are too hard to search leave enough effort for one that takes a little" {
  var state = State {}
  add_hard_pages(edit state, 40, views: 1_000)
  for n in 0..2_500 { add_page(edit state, "load-{n}", creates: "data") }
  add_page(edit state, "backup", needs: "data", views: 50)
  expect planned(state).words().get(1) == "backup"
}

test "a chain takes the quick start, and not seven pages that do the same" {
  services = "db cache queue mail search proxy certs"
  tools = "docker compose git make curl jq openssl python"
  var state = State {}
  for service in services.words() { add_page(edit state, service, creates: service) }
  add_page(edit state, "get-tools", creates: tools)
  add_page(edit state, "quick-start", needs: tools, creates: services)
  add_page(edit state, "deploy", needs: services, views: 900)
  expect planned(state) == "get-tools quick-start deploy cache certs"
}
