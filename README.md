# Walking Through the Manuals

This is an HTTP service for people who write how-to pages, and for the volunteers who test them. A page is
often hard to test alone. Before you can try "Restore a backup", you need an installation, some data and a
backup. So the service hands a volunteer several pages at once, in an order where each leaves their machine
ready for the next. When a page fails, it looks for another way. Writers then learn which pages failed, and
which are only stuck behind a failure.

## The words it uses
- A **fact** is something that's true of a machine, such as `linux` or `app`. A writer says which facts each
  page **needs**, **creates** and **destroys**. A volunteer says which facts their machine has.
- A **chain** is the list of pages that a volunteer is asked to try, in order. Each **step** in it is one
  page, and has a number.
- A **goal** is a step that's in the chain because its page awaits a test. Popular and recently edited
  pages are chosen first, and that order is the **queue**. The other steps are there to get the machine
  ready for a goal, and may be pages that have already passed.
- A **detour** is a new way to the goals that are left in a chain, when the old way can't be used.
- A step's **setup** is the passed steps that last created each of its needs on that machine, and their
  setup in turn.
- Each edit makes a new **revision** of a page. A step is **stale** if its page has since been edited or
  deleted, has a failure that counts for that machine, or is no longer for the machine's platform.
- A **platform** is what a machine runs on, such as `mac`. A page may list platforms, and is then tested on
  each of them.

## Run it

    stet build
    ADMIN_NAME=boss ADMIN_PASSWORD='a long password' tmp/main

It listens on `HOST` (127.0.0.1) and `PORT` (8080), and keeps its data in the folder `DATA` (data).

In this example, the admin publishes three pages, and Ann tests them. Run it in another bash shell, once the
server has started with no data. It needs curl 7.82 or later.

    api() { curl -s -X "$2" "127.0.0.1:8080$3" -H "Authorization: Bearer $1" ${4:+--json "$4"}; echo; }
    field() { sed "s/.*\"$1\":\"\([^\"]*\)\".*/\1/"; }
    boss=$(curl -s 127.0.0.1:8080/login --json '{"name":"boss","password":"a long password"}' | field token)
    ann=$(curl -s 127.0.0.1:8080/join --json '{"name":"ann","password":"another password"}' | field token)

    api $boss PUT /pages/install '{"title":"Install","text":"...","needs":["linux"],"creates":["app"]}'
    api $boss PUT /pages/backup '{"title":"Back up","text":"...","needs":["app"],"creates":["backup"]}'
    api $boss PUT /pages/restore '{"title":"Restore","text":"...","needs":["app","backup"]}'

    id=$(api $ann POST /machines '{"name":"laptop","facts":["linux"]}' | field id)
    api $ann POST /machines/$id/work     # The chain is install, backup, restore.
    api $ann POST /machines/$id/results '{"step":1,"outcome":"passed"}'
    api $ann POST /machines/$id/results '{"step":2,"outcome":"failed","note":"No such flag."}'
    api $boss GET /report

The last line prints this report, without the line breaks. `backup` failed, and `restore` is stuck behind it.

    {"failed":[{"page":"backup","blocks":["restore"],"platforms":[]}],
    "blocked":[{"page":"restore","status":"untested","behind":["backup"]}],
    "unreachable":[],"undecided":[],"waiting":[],"passed":["install"]}

## Routes
Anyone may join, and is then a volunteer. An admin may make a member a writer or an admin, and each role can
do all that the lower ones can. **Nobody can demote or remove an admin.** An admin can only leave.

| Who | Route | What it does |
|-|-|-|
| Anyone | `POST /join`, `POST /login` | Take `name` and `password`, and return a bearer `token` |
| Anyone | `GET /healthz` | Says that the server is ready |
| Member | `POST /logout`, `DELETE /me` | End the session, or the account, which may need `password` |
| Member | `GET /pages`, `GET /pages/:slug` | Show what pages declare, and their `status`. `platforms` has the status on each one that a page lists |
| Member | `GET /platforms` | Has the platforms that pages list, sorted, as `items` |
| Member | `GET /pages/:slug/revisions/:number` | Shows a revision's text |
| Member | `POST /machines`, `PUT /machines/:id` | Describe a machine by `name`, `facts` and an optional `platform`. PUT also drops its chain |
| Member | `POST /machines/:id/corrections` | Takes any of `name`, `add` and `remove`, and returns the machine. **Its chain changes if it needed a fact that was removed** |
| Member | `GET /machines`, `GET` or `DELETE /machines/:id` | Show or remove their own machines |
| Member | `POST /machines/:id/work` | Returns the machine with a `chain`, which is empty if nothing was found for it. **Ask again while `is_searching` is true** |
| Member | `POST /machines/:id/results` | Takes the next `step`'s `outcome` and an optional `note`, and returns the `verdict`, `doubted_setup` and the machine. **Its chain may have changed** |
| Writer | `PUT /pages/:slug` | Publishes or edits a page: `title`, `text`, `needs`, `creates`, `destroys` |
| Writer | `PUT /pages/:slug/views` | Sets its popularity, as `views` |
| Writer | `PUT /pages/:slug/platforms` | Sets its list, as `platforms`. Pages may list eight between them, and a ninth gets 409 |
| Writer | `DELETE /pages/:slug` | Deletes the page. **It ignores a query, so leaving `/failure` off a dismissal deletes the page** |
| Writer | `GET /pages/:slug/results` | Lists its results and notes, newest first, each with its `id`, `is_withdrawn` and any `platform` |
| Writer | `DELETE /pages/:slug/failure` | Dismisses a failure that wasn't the page's fault. With `?platform=`, only those that came from there. Any other query key, or a body, gets 400 |
| Writer | `GET /report` | Sorts every page into one of the lists below. With `?platform=`, it has only that one's pages, statuses and machines |
| Admin | `POST /withdrawals` | Takes a `page` and the `id` of one of its results, as `result`. Withdraws every result so far from that one's sender, and returns how many are newly `withdrawn` |
| Admin | `PUT /members/:name/role` | Sets `role` to `volunteer`, `writer` or `admin`. If the member is an admin, it gets 403 |
| Admin | `DELETE /members/:name` | Removes a member. If they are an admin, it gets 403 |

Slugs, facts and platforms are 1 to 64 of `a-z 0-9 - _ . :`, and start with a letter or digit. The lists
of pages and results take `?limit=` and `?from=`, which is the last reply's `next`. A write may have an
`Idempotency-Key` header.

## Testing a chain
Ask for work, try the first step, and send its outcome. That's `passed`, `failed`, or `skipped` if you didn't
start the page. Asking again returns the same chain, with `is_stale` set on any step that has gone stale. If
you fail or skip a step, or a later one is stale when you pass it, the rest of the chain is replaced by a
detour. Its steps get numbers that no step has had, so a chain's numbers may have gaps.

A page that fails gets the verdict `failed` only if it can fairly be blamed. In these cases, the verdict is
`inconclusive` instead:
- Another page has already failed on the machine, and may have left anything behind. So after a failure,
  clean the machine up and describe it again when you can.
- A step in its setup is stale.
- The machine passed an earlier revision of some page, whose latest revision destroys one of this step's
  needs, and no later step created that need again.

In the last two cases, the result names those pages in `doubted_setup`.

A correction renames a machine, or adds and removes facts, without starting over. `add` and `remove` have
up to 200 facts each, with none in both, and apply to what the machine has now and to its description.
One that would leave more than 200 facts in the description gets 409. The chain goes on under the same
step numbers, as far as the machine is still ready for it. The goals after that get a detour.

## Statuses and the report
A page's status is `untested`, `passed`, `failed`, `inconclusive`, or `outdated` if it has been edited
since it passed. It awaits a test unless it's `passed` or `failed`. A page that lists platforms is only for
machines on those, and has a status on each, from that platform's results and from the failures of machines
with no platform. Its own `status` is `failed` if it is on any of them, and `passed` if it is on all.

The report puts each page in one of these lists:
- `passed` has the pages that have passed.
- `failed` has those that have failed, each with the pages that it `blocks` and the listed `platforms` where
  it has failed.
- A page is `waiting` if a machine for which it still awaits a test can get to it.
- It's `blocked` if no such machine can, but one could if the failed pages that it's `behind` worked.
- It's `unreachable` if none could even then, in a chain of up to 24 pages. `missing` has its needs that no
  machine has and no page creates.
- It's `undecided` if the search for a way to it gave up, as the next section explains.

## Where the search can give up
Pages destroy facts as well as creating them, so there can be far too many orders of pages to try them all.
So the service limits the effort that it spends on each page, and a page is *hard* if that isn't enough.
That can happen if the pages that lead to it keep undoing each other's work, or if it takes about 24 pages
that could come in many orders.

**A hard page is passed over, even if there's a way to it.** It isn't handed out, or used to set up for the
pages behind it in the queue, and the report calls it `undecided`. In a request for work, a page gets the
same effort wherever it is in the queue.

Pages that have nothing to do with a goal don't make it hard. A manual may have thousands of plugins that
each happen to start the server, and they're considered only if there's no way without them, or to shorten
one. But a page can be hard if it can't do without one of them and the first few that are tried don't work,
as when each one's download undoes something that the page needs.

A request for work takes about a second at most. If the queue begins with many pages that your machine can't
get to, the chain is empty and `is_searching` is true. Ask again, and the search goes on from there.

The report holds some effort back for each page, so a few dozen hard pages don't cost easy ones their answers,
even on 900 machines. It has three limits:
- A page that's hard on many machines may not be tried on all of them.
- The report is one request, so if hundreds of pages are hard, each of the others gets less effort.
- The platforms share that effort too, so a platform's own report may settle a page that the plain one can't.

## How long it takes
These were measured by hand through the built server, on four cores. The manuals had up to 5,000 pages, and
were the worst that we could make.

| Request | Longest time |
|-|-|
| A request for work | 0.3 s |
| A result that needs a detour | 0.2 s |
| The largest correction, with its detour, on pages that weren't hard | 0.1 s |
| The report, with 1,000 hard pages and no failure | 5.1 s |
| The slowest report | 7.8 s |

Listing eight platforms on every page, with a machine on each, made the plain report up to 3.5 s slower.

With 4,900 hard pages at the head of the queue, it took 123 requests to get past them when their needs could be
met in any order. It took 351 when they were guides to a server that's stopped, started and upgraded, which
each take 25 pages and have different needs.

A withdrawal reads all the results of the pages that it changes, and a change of list reads all of its page's.
**Either can be refused if a page has too many results,** and it then changes nothing.

| Results on one page | Facts on each machine | What happened |
|-|-|-|
| 500,000 | 1 | They took up to 0.3 s |
| 1,000,000 | 1 | Every withdrawal, and every list that named a platform, ran out of memory and got 413 |
| 400,000 | 200 | Nearly all ran out of the second that a change may take, and got 422 |

## What's proved, checked and tested
SPEC.md makes three promises.
1. **Every page in a chain has its needs met** by the starting machine and the pages before it. This is checked
   whenever a chain is made or corrected, and it's proved to stay true as results arrive. That a chain is
   found when there is one is only tested.
2. **A page is never blamed for an earlier page's failure.** It's proved that a verdict is `failed` only if
   nothing had failed on that machine since it was described, and no earlier page was in doubt when the result
   arrived. A verdict never changes, even if its cause turns up later. Two parts of finding the pages in doubt
   are only tested (see below), and so is that the report finds the pages which are stuck behind a failure.
3. **Editing a page makes its previous passes outdated.** This is proved for every route.

The rest of this section has the details. What's *proved* holds for every input, what's *checked* is tested by
the server as it runs, and what's *tested* has been tried on examples and on random inputs.

**Proved for every route,** including any that's added later (src/rules.stet). All but the last are also
checked on every write.
- A step has the needs, creates and destroys of the revision that it names, in any store that began empty.
- When a chain is made or moves on, none of its steps is stale, and nor is one that's added to it. One can
  still go stale while it waits for its volunteer.
- A page's words and declarations change only by a new revision, which starts as `outdated` wherever the
  page had passed, and otherwise as `untested`.
- A page gains a pass or a failure only from a new result for that page, revision and platform. The
  exception is that a withdrawal or a change of list counts a platform's earlier results afresh.
- A result is for the next step on one of its sender's machines, has that machine's platform, and uses
  that step up. It's `failed` only if nothing had failed on that machine since it was described, and its
  `doubted_setup` is empty. A machine never gives a step's number to another step.
- Only a writer edits a page or its list, or clears a failure. Only an admin withdraws results, and that's
  final. Only its owner changes a machine. Revisions and results never change.
- A page is `passed` on a platform that it lists only if its current revision passed there, by a result
  that isn't withdrawn. This holds for older data too. It relies on a check on every write, that no result
  is saved as already withdrawn.

**Proved of the functions that work out the answers.** That a route gives them what was sent, and saves
and sends what they return, is only tested. For a machine that was last described before setups were
tracked (see NOTES.md), finding its setups and keeping them through a correction are only tested too.
- Every page in a machine's chain has its needs met by the machine's facts and the pages before it,
  and that stays true as results arrive. For a new chain, and after a correction, this holds because
  it's checked on every call. That the planner finds chains which pass the check is only tested.
- Publishing saves just what it's given. It's an edit if the title, the words or any declaration
  differs, and otherwise it changes nothing.
- The next step's outcome is always taken, up to the daily limit, and no other step's is. A pass or a
  failure is saved as one result, for the page and revision that were tried, and changes no other page.
  It makes that page `passed` or `failed` only if that revision is still the latest.
- A step's verdict is `failed` just when it failed, nothing had failed on that machine since it was
  described, and `doubted_setup` is empty. That has just the pages of the stale steps in its setup, and
  those that the machine passed at an earlier revision, whose latest leaves one of its needs destroyed,
  where no later pass created that need. Finding that latest revision is only tested.
- A machine's facts change as the step declared after a pass, lose all that it creates or destroys
  after a failure, and stay the same after a skip.
- If a page lists platforms, a result on one doesn't change its status on another, so it makes no step
  or setup stale there. That the page is then still handed out there is only tested.
- A page's own status is `failed` just when it is on some platform, and `passed` just when it is on all.
  The choice among the other three is only tested.
- A change of list changes nothing else about the page, and leaves the platforms that stay as they were.
  That a newly listed one gets the right status is only tested.
- A withdrawal covers all of one sender's results and nobody else's. It changes no machine or result, and
  no page but those that lose a result. On those, every pass and failure that remains comes from a result
  that isn't withdrawn. **That they keep the passes and failures that other people gave them is only
  tested.**
- A correction adds and removes just the facts that it names, both in what the machine has and in its
  description, and changes the name only if it gives one. The machine keeps its platform and its record of
  what has passed, failed or been skipped there. It keeps as much of its chain as it's still ready for,
  under the same numbers. So it keeps its next step if that one's needs are still met.
- A correction changes no result, page or other machine, and one that's refused changes nothing. It's
  taken if the lengths of the description and `add` come to 200 or less. Just which others get 409, and
  which get 400, is only tested.
- A dismissal clears just the failures that came from the platform that it names, or all of them if it
  names none. Which requests are refused, and that those clear nothing, is only tested.
- Asking again leaves a chain alone, and so does a pass if the rest of the chain isn't stale.
- A reply shows each step with the number, page, revision and link that its result will count for,
  and marks it as stale just when it is.
- The report lists a page as `failed` or `passed` just when it is, and leaves no page out. A `blocked`
  page is neither, and every page that it's `behind` has failed. The same goes for a platform's report,
  of its pages and their statuses there. Choosing among `waiting`, `blocked`, `unreachable` and
  `undecided` is only tested, and so are a failed page's `blocks` and `platforms`.
- `GET /machines` has only the caller's machines. Someone else's makes no difference to
  `GET /machines/:id`, even to a refusal. NOTES.md says what others can learn in other ways.
- More views or a later edit never lowers a page's priority.

The proofs take the store's word for how its tables work. They cover calls that return, so they don't
rule out a panic or a request that runs out of time, either of which fails and saves nothing.

**Only checked, on every write,** are the limits on pages, platforms, machines and results a day
(src/limits.stet).

**These are only tested:**
- That work and ways around broken pages are found when they exist, that they're as short as they can
  be, that a detour keeps the most goals, and that a page which is stuck behind a failure is reported
  as `blocked`, with failures that explain it. These are compared with a brute-force model on small
  random manuals. New chains and the report are also compared on manuals of 149 pages that are shaped
  like a real product's, with up to 2,400 plugins added. The searches have a limited effort, so they can
  miss a route.
- That pages which are out of reach hide no others from someone who keeps asking, even if the manual
  changes meanwhile, and that the search for work ends. So is finding a page that was passed over, once
  a correction has given the machine its needs.
- That after a withdrawal, a dismissal or a change of list, each page has the statuses that its history
  would give it, and which pages are held back from whom. These are compared with the model too.
- The number that a withdrawal returns, that its sender's later results count, and that `doubted_setup`
  is sorted and has no repeats.
- That up to 48 hard pages, on up to 900 machines and eight platforms, change no other page's place in the
  report.
- That a page which was saved before there were platforms keeps its status, and that a chain which was
  saved before its steps had numbers of their own keeps those that it showed.
- The order of the queue, who may read what, who may appoint or remove members, and that no reply to
  another volunteer gives away an idle machine.
- Simultaneous requests, and crashes and disk faults while a result is saved.
- The largest manual, of 5,000 pages, through the built server.
