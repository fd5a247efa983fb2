# Reviews

## 2027-01-09, at 21fa73a (after corrections were added)

### Bug: a few hard pages make the report lose easy ones, once there are many machines
**Input.** Publish these 89 pages:
- `install` needs `linux` and creates `app`. `win-install` needs `windows` and creates `win-app`. Each
  has 99 views.
- `win-hello` needs `windows`, and `win-backup` needs `win-app`.
- `part0` to `part24` each need `app`, and create a fact of their own name.
- `guide0` to `guide9` each need all 25 parts, so they're too long for a chain.
- `tool0` to `tool49` each need a fact of their own name.

Ann describes a machine with `windows`, asks for work, and fails `win-install`. Other volunteers describe
100 machines, each with `linux` and a different pair of tools. Then a writer gets `/report`.

| Case | Right answer | What it did |
|-|-|-|
| As above | `win-hello` is `waiting`. Ann's machine has its one need, and it's her next step | It's `undecided` |
| The first Linux machine has also failed `install` | `win-backup` is `blocked` behind `win-install`, which `blocks` it | It's `undecided`, and `win-install` has `"blocks":[]` |

**Why it's wrong.** SPEC.md says that writers learn which pages are merely unreachable behind a failure,
and so does rule 5. Here they're told that the failure blocks nothing. README.md allows `undecided` for
tangled declarations, or when hundreds of pages are hard. But there are ten, and the Windows pages share
no fact with them.

Both answers are right with 50 machines, or once the guides are deleted. Both go wrong with just one
guide and 900 machines, and the first with 30 guides and 30 machines. Each such report took 3 to 4 s.

### For the owner to decide
These look deliberate, or NOTES.md or README.md names them. Each was tried, and could hurt a user.
1. **A correction can drop the page that I'm partway through, and another page then gets the blame.** This
   is the open question in NOTES.md. Ann has `db` and `docker`. Her chain is `wipe`, which destroys `db`,
   and then `compose`, which needs `docker` and what `wipe` creates. Bo passes `wipe`. Ann runs it too, and
   removes `docker` before she reports. Her chain is emptied, her pass gets 409, and the machine still
   shows `db`. She's then handed `dump`, which needs `db`, and her failure makes it `failed`.
2. **Such a correction also renumbers the steps that it doesn't affect.** With the ticket's pages and
   `docker`, Ann has `install`, `backup` and `compose` as 1 to 3. She removes `docker`, the first two become
   4 and 5, and her pass for step 1 gets 409. The ticket says "under the same step numbers".
3. **A page stays blamed when its cause turns up later.** If `backup` fails, and the `install` that set it
   up then fails for someone else, both are `failed`. If `compose` fails, and its tester then removes the
   `docker` that they never had, it stays `failed`, and its result still shows `docker`.
4. **A dismissal that misses says nothing.** `?platform=mca` gets 204 and dismisses nothing, though NOTES.md
   says that a misspelled name gets 400. So does `?platform=mac` when the report names `mac` but the
   failure came from a machine with no platform. `?platfrom=mac` dismisses every platform's failures, and
   that can't be undone.
5. **A page that's in reach can be passed over.** A guide needs a running server and 21 plugins, of which
   10 are installed while it's stopped. That takes 24 pages, and the guide is `undecided` and isn't handed
   out. With 20 plugins it's found, in 24 pages where 23 would do.
6. **Anyone can sign up and sway the queue.** One false pass takes a page out of it until an admin withdraws
   that. The sender's machine still keeps a page `waiting` afterward, if only it has that page's needs.
   They can also read deleted pages.
7. **A passed page that fails with its setup in doubt stays `passed`,** and the report shows no sign of it.
8. **In data from before withdrawals, a dismissed failure can come back** when a later one is withdrawn.
9. **The last admin can leave.**

### Tried, and found nothing wrong
- 300 random histories of 500 actions through the built server, against a separate model. They had edits,
  deletions, lists, dismissals, withdrawals, corrections and kills, and compared facts, verdicts, doubted
  setups, step numbers, statuses and every kind of report.
- Malformed corrections, strangers, repeated idempotency keys, odd members' names and odd cursors.
- 228 corrections racing 12 copies of one result, past the limit of 200 facts, and then a kill.
- Data from the release before setups and platforms, with a correction partway through its chain.
- 480 goals with a known route of up to 20 pages, in drawn manuals of up to 1,500. All were handed out.
- 5,000 pages with the longest texts and lists, and a machine with 1,985 passes and 63,720 facts. No request
  for work, result or correction took over 0.4 s.
