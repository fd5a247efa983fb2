# Notes

## Open questions about the spec
None.

## Rules that must always hold
1. I'm never handed a page that my machine isn't ready for: its needs are met by the starting
   machine and the pages before it.
2. My page is never blamed for an earlier page's failure, or when a page that set it up is in doubt.
3. Once I edit a page, its earlier passes count as outdated, even one that's reported after the edit.
4. I'm not sent through a page that's known to be broken for my machine, and if there's a way around
   it, I get that.
5. A page that's only stuck behind a failure is reported as that, and not as failed.
6. A result counts once, for the page that I was shown, and isn't lost once it's acknowledged.
7. Only writers change pages, and only I can see or use my machines.
8. A withdrawn result counts for nothing in any page's status, and every other result counts as before.
9. If I keep asking, pages that my machine can't get to never hide one that it can.
10. A page is `passed` on a platform only if its current revision passed there, by a result that isn't
    withdrawn.
11. If my page lists platforms, a failure on one never keeps it from another, or puts a setup there in
    doubt.
12. I'm never handed a page that isn't for my machine's platform.
13. A correction changes only the facts that I name.
14. A correction changes no saved result, and no page's status.
15. A correction that's refused changes nothing.
16. A correction never takes away or renumbers my next step while my machine is still ready for it.
17. My page isn't blamed when an earlier page is now known to have left one of its needs destroyed.
18. A dismissal clears only the failures that I asked it to, and one that's refused clears none.

## Other rules
- A page with no list of platforms is for every machine, and has one status, from all its results. A page
  with a list is only for machines on those, and each machine goes by the status on its own platform. A
  platform meets no need.
- A page's status on a platform comes from that platform's results, even those from before it was
  listed, and from the failures of machines with no platform. Its own status is `failed` if any of those
  is, `passed` if all are, and otherwise the first of `inconclusive`, `outdated` and `untested` that any
  has. Its `last_passed_revision` is the newest that has passed on any machine.
- An `inconclusive` result from a machine with no platform counts on no listed platform.
- A `failed` line names the same platforms in every report: each listed one where the page has failed.
- A page's list outlasts edits, and goes when the page is deleted. Changing it loses no result, and
  brings back nothing that was dismissed, withdrawn or from before a deletion.
- A dismissal for a platform covers just the failures that came from it, whether or not it's listed.
  A well-formed name with no failure to dismiss, such as `mca`, gets 204. An empty, malformed or second
  name gets 400. A body of over 64 KiB gets 413, and a chunked one counts as a body even if it's empty.
- Describing a machine without a `platform` leaves it with none.
- A correction isn't a new description. The machine keeps its platform, its first failure, its setups and
  the revisions that failed or were skipped on it. Nor does it count as using the machine, for either of
  the 24 hours below.
- A correction's facts go into or out of both what the machine has and its description. So adding one
  that a page created puts it in the description, and adding one that a page destroyed brings it back.
  Repeats count toward a list's 200, as they do in a description, and a null gets 400.
- A correction keeps the steps before the first one that it leaves with an unmet need, under the same
  numbers, even if they're stale or no goal needs them now. The goals from that step on get a detour from
  where the kept steps end, within the chain's 24. So a chain's numbers may have gaps.
- A chain has up to 5 pages, or up to 24 if its first goal takes that many or it has been rerouted. It
  takes a shortest way to each goal in turn. A page that takes more than 24 from every machine is never
  handed out, and is `unreachable` even if a failed page is on its way.
- A page's priority is 3 points for each doubling of its views, plus 30 for an edit, less one a day.
  Ties go to more views, and then by slug.
- Pages that have passed are used to set up for others, and may appear twice in a chain.
- A page destroys before it creates, so a fact that's in both lists is there afterward.
- A page that's in someone's chain is another's goal only if there's nothing else for them, or if the
  first volunteer hasn't asked for work or sent a result for that machine in 24 hours. A page with a
  list is held back only from others on the same platform.
- A search for work that takes several requests goes through the queue in order, and outlasts a
  restart. If the pages that the machine could set up with change meanwhile, it goes on to the end, and
  then looks again at those that it passed over. Describing the machine starts it afresh, and so
  does a correction that changes what it has.
- Asking for work again returns the same chain. It changes only when a result arrives, or a correction
  leaves one of its needs unmet, so nobody else can swap the page that someone is partway through. A step
  whose page has since been edited, deleted or found broken, or is no longer for that machine, is marked
  `is_stale`, and can be skipped. A result for it is still saved, with the machine's platform.
- A detour keeps its goals in their old order unless another order keeps more of them, and then takes
  one that keeps the most. It tries one shortest way to each goal, and adds no goals. One that's dropped
  stays in the queue, and one that now sets up for another stays a goal. Its steps get numbers that
  no step has had, and a result for any step but the next gets 409.
- Only a machine's first failure can be blamed on its page, since a page that stops halfway can leave
  anything behind. Later ones are `inconclusive` until it's described again, even with the same facts.
- A page's *setup* on a machine is each passed step that last created one of its needs there, and the
  setup of those steps in turn, since the machine was described. A failure is `inconclusive` if any of
  those is stale when it arrives, and the machine is treated as after any failure. That goes for an
  earlier revision of the page itself, too. A verdict never changes afterward. A step stays in a setup
  even if a correction has since removed the fact that it created, and another has added it back.
- A failure is also `inconclusive` if the machine has passed an earlier revision of a page since it was
  described, that page's latest revision destroys one of the step's own needs without creating it, and no
  later pass there created that need. That holds if the page has since been deleted, or a correction has
  added the fact. No other edit or failure outside the setup excuses a page, and the machine's facts
  still follow the revision that was run.
- A machine that was last described before setups were tracked is taken to have passed all that its
  owner has passed on machines with the same facts and no platform, until it's described again. If a
  correction changes its description, it keeps those passes, and from then on gains only its own.
- A page that has passed stays `passed` after an `inconclusive` result, and isn't queued again.
- A pass doesn't cancel a failure, which stands until the page is edited, or the failure is dismissed
  or withdrawn. Passes don't expire, so when every page has passed, there's no work.
- A withdrawal covers every result so far from one sender, and none that they send later. Each page
  then has the status that it would have without them, and a dismissed failure stays dismissed.
  Machines, chains and other people's verdicts don't change. Removing a member withdraws nothing.
  Withdrawn results still count toward the daily limit.
- Before there were withdrawals, dismissals and deletions left no trace. If a page had already failed
  again by then, a withdrawal or a change of list takes its earlier failures of that revision to stand,
  so a writer may have to dismiss them once more. If it had been published again and passed, a pass
  from before its deletion can leave it `outdated`, and not `untested`.
- A revision that failed or was skipped on a machine isn't offered to it until it's described again.
- Publishing exactly what a page already says isn't an edit, and nor is setting its views or its list.
- A deleted page's revisions and results are kept. If it's published again, it starts as `untested`.
- The report counts each machine as it was described, with any corrections, and as it is now if it was
  used in the last 24 hours. A bare machine always counts, on each listed platform and on none, and so
  does an abandoned one.
- A platform's report has only the pages for it, with their statuses there, and the machines on it. The
  plain report goes by each page's own status. There a page is `waiting` or `blocked` by the machines for
  which it still awaits a test, and `missing` leaves out what any machine has or any page creates, on
  whatever platform.
- `behind` names one set of failed pages that would be enough to mend, so it may leave out a failed
  alternative.
- Anyone may sign up and volunteer, and read every revision, even of a deleted page. An admin appoints
  the writers, and any writer may edit any page.
- The last admin may leave. Starting with a new `ADMIN_NAME` adds another.
- Writers see a machine's described facts beside each result, and the report shows what some machine
  can reach. Other volunteers are steered away from the pages in its chain, so they can tell that
  someone has them.
- A member's name may be an email address, but nothing checks that the address is theirs.
- A member who leaves takes their machines with them. Their results stay, without their name.
- The limits are 5,000 pages, 100,000 bytes of text and 32 facts in each of a page's lists, 200 facts
  in a machine's description, 200 bytes in a title or a machine's name, and 4,000 bytes in a note. Each
  member may have 50 machines and 16 requests at once, and send 2,000 results a day. Pages may list 8
  platforms between them.
