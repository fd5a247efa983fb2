# Notes

## Open questions about the spec
None.

## Rules that must always hold
1. I'm never handed a page that isn't for my machine's platform, or that my machine isn't ready for. Its
   needs are met by the starting machine and the pages before it.
2. My page is never blamed for an earlier page's failure, when a page that set it up is in doubt, or when
   an earlier page is now known to have left one of its needs destroyed.
3. Once I edit a page, its earlier passes count as outdated, even one that's reported after the edit.
4. I'm not sent through a page that's known to be broken for my machine, and if there's a way around
   it, I get that.
5. A page that's only stuck behind a failure is reported as that, and not as failed.
6. A result counts once, for the page that I was shown, and isn't lost once it's acknowledged.
7. Only writers change pages, and only I can see or use my machines.
8. A withdrawn result counts for nothing in any page's status, and every other result counts as before.
9. If I keep asking, pages that my machine can't get to never hide one that it can.
10. A page is `passed` on a platform only if its current revision passed there, by a result that isn't
    withdrawn.
11. If my page lists platforms, a failure on one never keeps it from another, or puts a setup there in
    doubt.
12. A correction changes only the facts that I name, and no saved result or page's status. It never takes
    away or renumbers my next step while my machine is still ready for it. If it's refused, it changes
    nothing.
13. A dismissal clears only the failures that I asked it to, and one that's refused clears none.

## Other rules
### Pages
- A page destroys before it creates, so a fact that's in both lists is there afterward.
- Setting a page's views isn't an edit. Its views and its list of platforms outlast edits.
- A deleted page loses its list, and keeps its revisions and results. If it's published again, it starts
  as `untested`.
- A page with no list is for every machine, and has one status, from all its results.
- A platform's results count even if they came before it was listed. A change of list loses no result, and
  brings back nothing that was dismissed, withdrawn or from before a deletion. An `inconclusive` result
  from a machine with no platform counts on no listed platform.
- If a page with a list is neither `failed` nor `passed`, its own status is the first of `inconclusive`,
  `outdated` and `untested` that it has on any platform. Its `last_passed_revision` is the newest that
  has passed on any machine.
- A page that has passed stays `passed` after an `inconclusive` result. Passes don't expire, so when every
  page has passed, there's no work.
- A pass doesn't cancel a failure, which stands until the page is edited, or the failure is dismissed
  or withdrawn.

### Machines and chains
- A platform meets no need. Describing a machine without a `platform` leaves it with none.
- A page's priority is 3 points for each doubling of its views, plus 30 for an edit, less one a day.
  Ties go to more views, and then by slug.
- A chain has up to 5 pages, or up to 24 if its first goal takes that many or it has been rerouted, counting
  any steps that a correction kept. It takes a shortest way to each goal in turn, and a page may appear in
  it twice.
- A page that's in someone's chain is another's goal only if there's nothing else for them, or if the
  first volunteer hasn't asked for work or sent a result for that machine in 24 hours. A page with a
  list is held back only from others on the same platform.
- A revision that failed or was skipped on a machine isn't offered to it until it's described again.
- A search for work that takes several requests goes through the queue in order, and outlasts a
  restart. If the pages that the machine could set up with change meanwhile, it goes on to the end, and
  then looks again at those that it passed over. Describing the machine starts it afresh, and so
  does a correction that changes what it has.
- Nobody else can change my chain, so I may be left with a stale step, and can skip it. A result for it
  is still saved. A result for any step but the next gets 409.
- A detour keeps its goals in their old order unless another order keeps more of them. It tries one
  shortest way to each goal, and adds no goals. One that's dropped stays in the queue, and one that now
  sets up for another stays a goal.
- A correction keeps the steps that the machine is still ready for even if they're stale, or no goal needs
  them now. It doesn't count as using the machine, for holding pages back or for the report. Repeats count
  toward a list's 200, as they do in a description, and a null gets 400.

### Blame
- A failure that's `inconclusive` leaves the machine as any other failure does.
- Only the passes since a machine was last described can put a page in doubt, and describing it with the
  same facts will do to start afresh. A pass of an earlier revision of the page itself counts too.
- A correction or a deletion clears no doubt. A step stays in a setup even if its fact was removed and added
  back. A page that's known to have destroyed a need still excuses the failure if the page has since been
  deleted, or a correction has added the fact.
- A machine's facts follow the revision that was run, even if the page has since been edited.
- A machine that was last described before setups were tracked is taken to have passed all that its
  owner has passed on machines with the same facts and no platform, until it's described again. If a
  correction changes its description, it keeps those passes, and from then on gains only its own.

### Dismissals and withdrawals
- A dismissal may name a platform that isn't listed, and a name with no failure to dismiss, such as `mca`,
  gets 204. An empty, malformed or second name gets 400. A body of over 64 KiB gets 413, and a chunked one
  counts as a body even if it's empty.
- A withdrawal brings back no dismissed failure. Withdrawn results still count toward the daily limit.
- Before there were withdrawals, dismissals and deletions left no trace. If a page had already failed
  again by then, a withdrawal or a change of list takes its earlier failures of that revision to stand,
  so a writer may have to dismiss them once more. If it had been published again and passed, a pass
  from before its deletion can leave it `outdated`, and not `untested`.

### The report
- The report counts each machine as it was described, with any corrections, however long ago that was. It
  also counts it as it is now if it was used in the last 24 hours. A bare machine always counts, on each
  listed platform and on none.
- The plain report goes by each page's own status, and its `missing` counts the machines and pages of
  every platform. A `failed` line names the same platforms in every report.
- `behind` names one set of failed pages that would be enough to mend, so it may leave out a failed
  alternative.

### Members and limits
- Any member may read every revision, even of a deleted page, and any writer may edit any page.
- The last admin may leave. Starting with a new `ADMIN_NAME` adds another.
- Writers see a machine's described facts beside each result, and the report shows what some machine
  can reach. Other volunteers are steered away from the pages in its chain, so they can tell that
  someone has them.
- A member's name may be an email address, but nothing checks that the address is theirs.
- A member who leaves or is removed takes their machines with them. Their results stay and still count,
  without their name.
- The limits are 5,000 pages, 100,000 bytes of text and 32 facts in each of a page's lists, 200 facts
  in a machine's description, 200 bytes in a title or a machine's name, and 4,000 bytes in a note. Each
  member may have 50 machines and 16 requests at once, and send 2,000 results a day.
