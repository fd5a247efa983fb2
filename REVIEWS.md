# Reviews

## 2027-01-09, at 21fa73a (after corrections were added)

### Bug: a few hard pages make the report lose easy ones, once there are many machines
**Input.** Publish these 89 pages:
- `install` needs `linux` and creates `app`. `win-install` needs `windows` and creates `win-app`. Each
  has 99 views.
- `win-hello` needs `windows`, and `win-backup` needs `win-app`.
- `part0` to `part24` each need `app`, and create a fact of their own name.
- `guide0` to `guide9` each need all 25 parts, so they're too long for a chain.
- `tool0` to `tool49` each need a fact of their own name.

Ann describes a machine with `windows`, asks for work, and fails `win-install`. Other volunteers describe
100 machines, each with `linux` and a different pair of tools. Then a writer gets `/report`.

| Case | Right answer | What it did |
|-|-|-|
| As above | `win-hello` is `waiting`. Ann's machine has its one need, and it's her next step | It's `undecided` |
| The first Linux machine has also failed `install` | `win-backup` is `blocked` behind `win-install`, which `blocks` it | It's `undecided`, and `win-install` has `"blocks":[]` |

**Why it's wrong.** SPEC.md says that writers learn which pages are merely unreachable behind a failure,
and so does rule 5. Here they're told that the failure blocks nothing. README.md allows `undecided` for
tangled declarations, or when hundreds of pages are hard. But there are ten, and the Windows pages share
no fact with them.

Both answers are right with 50 machines, or once the guides are deleted. Both go wrong with just one
guide and 900 machines, and the first with 30 guides and 30 machines. Each such report took 3 to 4 s.

### For the owner to decide
These look deliberate, or NOTES.md or README.md names them. Each was tried, and could hurt a user.
1. **A correction can drop the page that I'm partway through, and another page then gets the blame.** This
   is the open question in NOTES.md. Ann has `db` and `docker`. Her chain is `wipe`, which destroys `db`,
   and then `compose`, which needs `docker` and what `wipe` creates. Bo passes `wipe`. Ann runs it too, and
   removes `docker` before she reports. Her chain is emptied, her pass gets 409, and the machine still
   shows `db`. She's then handed `dump`, which needs `db`, and her failure makes it `failed`.
2. **Such a correction also renumbers the steps that it doesn't affect.** With the ticket's pages and
   `docker`, Ann has `install`, `backup` and `compose` as 1 to 3. She removes `docker`, the first two become
   4 and 5, and her pass for step 1 gets 409. The ticket says "under the same step numbers".
3. **A page stays blamed when its cause turns up later.** If `backup` fails, and the `install` that set it
   up then fails for someone else, both are `failed`. If `compose` fails, and its tester then removes the
   `docker` that they never had, it stays `failed`, and its result still shows `docker`.
4. **A dismissal that misses says nothing.** `?platform=mca` gets 204 and dismisses nothing, though NOTES.md
   says that a misspelled name gets 400. So does `?platform=mac` when the report names `mac` but the
   failure came from a machine with no platform. `?platfrom=mac` dismisses every platform's failures, and
   that can't be undone.
5. **A page that's in reach can be passed over.** A guide needs a running server and 21 plugins, of which
   10 are installed while it's stopped. That takes 24 pages, and the guide is `undecided` and isn't handed
   out. With 20 plugins it's found, in 24 pages where 23 would do.
6. **Anyone can sign up and sway the queue.** One false pass takes a page out of it until an admin withdraws
   that. The sender's machine still keeps a page `waiting` afterward, if only it has that page's needs.
   They can also read deleted pages.
7. **A passed page that fails with its setup in doubt stays `passed`,** and the report shows no sign of it.
8. **In data from before withdrawals, a dismissed failure can come back** when a later one is withdrawn.
9. **The last admin can leave.**

### Tried, and found nothing wrong
- 300 random histories of 500 actions through the built server, against a separate model. They had edits,
  deletions, lists, dismissals, withdrawals, corrections and kills, and compared facts, verdicts, doubted
  setups, step numbers, statuses and every kind of report.
- Malformed corrections, strangers, repeated idempotency keys, odd members' names and odd cursors.
- 228 corrections racing 12 copies of one result, past the limit of 200 facts, and then a kill.
- Data from the release before setups and platforms, with a correction partway through its chain.
- 480 goals with a known route of up to 20 pages, in drawn manuals of up to 1,500. All were handed out.
- 5,000 pages with the longest texts and lists, and a machine with 1,985 passes and 63,720 facts. No request
  for work, result or correction took over 0.4 s.

## 2027-01-09, at b474d4d (a second review of the same code)

### Bug: pages that a guide doesn't need keep it from being tested, though it takes only seven
**Input.** Publish these 808 pages, and give `guide` 1,000,000 views. Ann describes a machine with `linux`.

| Page | Needs | Creates | Destroys |
|-|-|-|-|
| `install` | `linux` | `app`, `stopped` | `running` |
| `start` | `stopped` | `running` | `stopped` |
| `stop` | `running` | `stopped` | `running` |
| `tls` | `stopped` | `tls` | |
| `ldap` | `running` | `ldap` | |
| `get-sso` | `linux` | `sso.zip` | |
| `sso` | `running`, `ldap`, `sso.zip` | `sso` | |
| `guide` | `running`, `tls`, `sso` | | |
| `downloadN`, for N from 0 to 399 | `linux` | `zipN` | |
| `pluginN`, for even N | `app`, `zipN` | `pluginN`, `running` | `stopped` |
| `pluginN`, for odd N | `running`, `zipN` | `pluginN`, `stopped` | `running` |

Each case starts afresh.

| Case | Right answer | What it did |
|-|-|-|
| Ann asks | `install`, `tls`, `start`, `get-sso`, `ldap`, `sso`, `guide` | Five downloads, with no views. The report has `guide` as `undecided` |
| She passes every chain, and describes the machine again after each | `guide` gets tested | The other 807 pass. Then her chain is empty, and `is_searching` is false |
| `quick` needs `linux` and creates all of `guide`'s needs. Her chain begins `quick`, `guide`, and she fails `quick` | A detour by those seven pages | The detour drops `guide`, and keeps three downloads |
| `get-sso` has failed | `guide` is `blocked` behind it | It's `undecided`, and `get-sso` `blocks` only `sso` |

**Why it's wrong.** The most popular page is left out of the queue, she doesn't get the way around a failure
(rule 4), and writers aren't told what a failure blocks (rule 5). README.md allows that for tangled
declarations, or for a page that takes nearly 24. But this takes seven, and the other pages only download
a plugin, or install one and start or stop the server. With 200 plugins all four answers are right, and the
first goes wrong at 365. Unlike the last review's bug, it takes one machine and no page that's out of reach.

A longer route is lost in a smaller manual. Keep `install`, `start`, `stop` and 60 downloads. `pluginN` needs
`zipN`, creates `pluginN`, and for odd N also needs the plugin before it. If N mod 3 is 0 it needs `stopped`,
if 1 it's otherwise like the even ones above, and if 2 like the odd ones. `guide` needs `running`, `plugin5`,
`plugin23` and `plugin47`. It's passed over and `undecided`, in a manual of 124 pages. Once the 54 plugins
that it doesn't need are deleted, it's handed out in a chain of 15.

### For the owner to decide
1. **An admin can never be demoted or removed.** `boss` makes `wes` an admin. Setting his role back, or
   deleting him, gets 403 `outranked`, even for an admin added by a new `ADMIN_NAME`. So a mistaken
   appointment or a stolen account keeps the power to remove members and withdraw results for good.
   README.md and NOTES.md don't mention it.
2. **A page is blamed when an earlier one broke the machine without being its setup.** Ann has `linux` and
   `db`. Her chain is `cleanup`, which needs `linux`, and `dump`, which needs `db`. A writer edits `cleanup`
   to say that it destroys `db`. She passes the old revision, her machine still shows `db`, and her failure
   makes `dump` `failed`, with no `doubted_setup`. The same happens if Bo has just failed `cleanup`.
3. **A dismissal ignores its body.** `DELETE /pages/p/failure` with `{"platform":"mac"}` gets 204, and
   dismisses the failure on `linux` too. That can't be undone.
4. **Withdrawals reach their time limit well before README.md's two million results,** if machines have
   200 facts. With 260,000 to 400,000 results for `install`, a withdrawal or a change of list got 422 on some
   tries. One address signed up and sent 398,000 in six minutes, which took 3.8 GB of disk.

### Tried, and found nothing wrong
- Drawn manuals of up to 3,500 pages, with up to three services to stop and start but no downloads, against a
  separate search. In about 900 chains and 560 detours, it found no shorter first route and no dropped goal
  that there was room for.
- Eleven tangled manuals of about 5,000 pages. No request for work or result took over 0.5 s. The slowest
  report took 8 s. Eight reports at once didn't hold up a volunteer, and SIGTERM during one lost nothing.
- A journal that's cut short, damaged, missing or behind a link, and a second server on the same data. A
  cut loses what came after it, and the log says so. Damage and a second server are refused.
- The edge of the 24 hours that a page is held, an edit's priority fading, and a clock that goes back
  between a withdrawal and a result.
- Odd slugs, texts and numbers, 3,000 revisions of one page, paging while pages are deleted, a demoted
  writer's repeated request, a removed member's name taken again, and an `ADMIN_NAME` that a volunteer has.
