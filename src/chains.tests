fn step(take effects: Effects) -> Step { Step { page: "p", revision: 1, effects, is_goal: true } }

test "a need is met by the machine or an earlier page, until something destroys it" {
  install = step(Effects { needs: ["linux"], creates: ["installed"] })
  reinstall = step(Effects { creates: ["installed"], destroys: ["installed"] })
  uninstall = step(Effects { needs: ["installed"], destroys: ["installed"] })
  (linux, bare) = (Set<Fact>.of(["linux"]), Set<Fact>())

  expect can_follow(bare, []) and can_follow(linux, [install, uninstall, install, uninstall])
  expect can_follow(bare, [reinstall, uninstall])
  expect not can_follow(bare, [install])
  expect not can_follow(linux, [uninstall, install])
  expect not can_follow(linux, [install, uninstall, uninstall])
}
