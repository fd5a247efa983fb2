import ./facts { Effects, Fact }
import ./pages { Page, Revision }

const now = Moment.epoch() + 1000h * 24

fn page(
  slug: Str,
  take effects: Effects,
  views: Int = 0,
  age: Duration = 100h * 24,
) -> (Text, Page) {
  var made = Page(1, Revision { title: slug, text: "text", effects }, now - age)
  made.views = views
  (slug, made)
}

fn planned(take listed: List<(Text, Page)>, held: List<Fact> = []) -> Text {
  new_chain(Manual(listed, now), Machine("laptop", held, now), _ => false).chain
    .map(step => step.page)
    .join(" ")
}

test "popular and recently edited pages come first, and a chain is short" {
  var listed = List.filled_by(9, i => page("quiet-{i}", Effects {}))
  listed.push(page("read", Effects {}, views: 20))
  listed.push(page("popular", Effects {}, views: 50_000))
  listed.push(page("fresh", Effects {}, age: 2h))
  expect planned(listed) == "popular fresh read quiet-0 quiet-1"
}

test "what one page destroys is made again for the next" {
  expect planned([
    page("install", Effects { creates: ["installed"] }),
    page("uninstall", Effects { needs: ["installed"], destroys: ["installed"] }, views: 900),
    page("use", Effects { needs: ["installed"] }, views: 30),
    page("mac-only", Effects { needs: ["mac"] }, views: 9_000),
  ]) == "install uninstall install use"
}

test "a goal may take up to 24 pages, and no more" {
  ladder = List.filled_by(25, i => {
    page("p{i + 1}", Effects { needs: ["f{i}"], creates: ["f{i + 1}"] }, views: i)
  })

  expect planned(ladder, ["f0"]) == List.filled_by(24, i => "p{i + 1}").join(" ")
  expect planned(ladder, ["f1"]).ends_with("p24 p25")
  expect planned(ladder) == "" and planned([]) == ""
}

test "pages that are too hard to search don't hold up an easy one" {
  parts: List<Fact> = List.filled_by(32, i => "part-{i}")
  var listed = parts.map(part => page(part, Effects { creates: [part] }))
  for i in 0..60 {
    listed.push(page("hard-{i}", Effects { needs: parts }, views: 1_000))
  }

  listed.push(page("easy", Effects { needs: ["part-7"] }, views: 50))
  expect planned(listed).starts_with("part-7 easy")
}

test "forty pages that are too hard to search leave enough effort for one that takes a little" {
  parts: List<Fact> = List.filled_by(32, i => "part-{i}")
  var listed = parts.map(part => page(part, Effects { creates: [part] }))
  for i in 0..40 {
    listed.push(page("hard-{i}", Effects { needs: parts }, views: 1_000))
  }

  for i in 0..2_500 { listed.push(page("load-{i}", Effects { creates: ["data"] })) }

  listed.push(page("backup", Effects { needs: ["data"] }, views: 50))
  expect planned(listed).words().get(1) == "backup"
}

test "a chain takes the quick start, and not seven pages that do the same" {
  services: List<Fact> = ["db", "cache", "queue", "mail", "search", "proxy", "certs"]
  tools: List<Fact> = ["docker", "compose", "git", "make", "curl", "jq", "openssl", "python"]
  var listed = services.map(service => page(service, Effects { creates: [service] }))
  listed.push(page("get-tools", Effects { creates: tools }))
  listed.push(page("quick-start", Effects { needs: tools, creates: services }))
  listed.push(page("deploy", Effects { needs: services }, views: 900))
  expect planned(listed) == "get-tools quick-start deploy cache certs"
}
