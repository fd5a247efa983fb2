# Walking Through the Manuals

An HTTP service that queues how-to pages for testing. Writers say what each page **needs**,
**creates** and **destroys**. Volunteers describe a machine and ask for work, and get a short chain of
pages in which each leaves the machine ready for the next. When a page fails, the chain is rerouted,
and the writers' report tells the failed pages from those that are only stuck behind them. A page may
list **platforms**, and is then tested on each of them.

## Run it

    stet build
    ADMIN_NAME=boss ADMIN_PASSWORD='a long password' tmp/main

It listens on `HOST` (127.0.0.1) and `PORT` (8080), and keeps its data in the folder `DATA` (data).
Then, in another shell:

    api() { curl -s -X "$2" "127.0.0.1:8080$3" -H "Authorization: Bearer $1" ${4:+--json "$4"}; echo; }
    field() { sed "s/.*\"$1\":\"\([^\"]*\)\".*/\1/"; }
    boss=$(curl -s 127.0.0.1:8080/login --json '{"name":"boss","password":"a long password"}' | field token)
    ann=$(curl -s 127.0.0.1:8080/join --json '{"name":"ann","password":"another password"}' | field token)

    api $boss PUT /pages/install '{"title":"Install","text":"...","needs":["linux"],"creates":["app"]}'
    api $boss PUT /pages/backup '{"title":"Back up","text":"...","needs":["app"],"creates":["backup"]}'
    api $boss PUT /pages/restore '{"title":"Restore","text":"...","needs":["app","backup"]}'

    id=$(api $ann POST /machines '{"name":"laptop","facts":["linux"]}' | field id)
    api $ann POST /machines/$id/work     # The chain is install, backup, restore.
    api $ann POST /machines/$id/results '{"step":1,"outcome":"passed"}'
    api $ann POST /machines/$id/results '{"step":2,"outcome":"failed","note":"No such flag."}'
    api $boss GET /report                # backup failed, and restore is blocked behind it.

## Routes
| Who | Route | What it does |
|-|-|-|
| Anyone | `POST /join`, `POST /login` | Take `name` and `password`, and return a bearer `token` |
| Anyone | `GET /healthz` | Says that the server is ready |
| Member | `POST /logout`, `DELETE /me` | End the session, or the account, which may need `password` |
| Member | `GET /pages`, `GET /pages/:slug` | Show what pages declare, and their `status`. `platforms` has the status on each one that a page lists |
| Member | `GET /platforms` | Has the platforms that pages list, sorted, as `items` |
| Member | `GET /pages/:slug/revisions/:number` | Shows a revision's text |
| Member | `POST /machines`, `PUT /machines/:id` | Describe a machine by `name`, `facts` and an optional `platform`. PUT also drops its chain |
| Member | `POST /machines/:id/corrections` | Takes any of `name`, `add` and `remove`, and returns the machine. **Its chain changes if it needed a fact that was removed** |
| Member | `GET /machines`, `GET` or `DELETE /machines/:id` | Show or remove their own machines |
| Member | `POST /machines/:id/work` | Returns the machine with a `chain`, which is empty if nothing was found for it. **Ask again while `is_searching` is true** |
| Member | `POST /machines/:id/results` | Takes the next `step`'s `outcome` and an optional `note`, and returns the `verdict`, `doubted_setup` and the machine. **Its chain may have changed** |
| Writer | `PUT /pages/:slug` | Publishes or edits a page: `title`, `text`, `needs`, `creates`, `destroys` |
| Writer | `PUT /pages/:slug/views` | Sets its popularity, as `views` |
| Writer | `PUT /pages/:slug/platforms` | Sets its list, as `platforms`. Pages may list eight between them, and a ninth gets 409 |
| Writer | `DELETE /pages/:slug` | Takes it out of the queue |
| Writer | `GET /pages/:slug/results` | Lists its results and notes, newest first, each with its `id`, `is_withdrawn` and any `platform` |
| Writer | `DELETE /pages/:slug/failure` | Dismisses a failure that wasn't the page's fault. With `?platform=`, only those that came from there. Any other query key, or a body, gets 400 |
| Writer | `GET /report` | Sorts every page into one of the lists below. With `?platform=`, it has only that one's pages, statuses and machines |
| Admin | `POST /withdrawals` | Takes a `page` and the `id` of one of its results, as `result`. Withdraws every result so far from that one's sender, and returns how many are newly `withdrawn` |
| Admin | `PUT /members/:name/role` | Sets `role` to `volunteer`, `writer` or `admin` |
| Admin | `DELETE /members/:name` | Removes a member |

Slugs, facts and platforms are 1 to 64 of `a-z 0-9 - _ . :`, and start with a letter or digit. The lists
of pages and results take `?limit=` and `?from=`, which is the last reply's `next`. A write may have an
`Idempotency-Key` header.

A request for work takes about a second at most. If the queue begins with many pages that the machine
can't get to, the chain is empty and `is_searching` is true, and asking again gets further. Each page
has a search of its own, with the same limited effort wherever it is in the queue. **A page whose own
search gives up is passed over,** even if there's a way to it, and isn't used to set up for the
pages behind it. That can happen if its own route is tangled, or takes nearly 24 pages that could come
in many orders. A search begins with the page's needs, the easiest page that creates each, and that
page's needs in turn. Pages that need anything else, such as plugins that happen to start the server, are
brought in only if there's no route without them, or to shorten one. So their number makes no difference.
The limit that's left is a page that can't do without one of those, where the first few that are tried
don't work, as when each one's download undoes something that the page needs.

A correction renames a machine, or adds and removes facts, without starting over. `add` and `remove` have
up to 200 facts each, with none in both, and apply to what the machine has now and to its description.
One that would leave more than 200 facts in the description gets 409. The chain goes on under the same
step numbers, as far as the machine is still ready for it. The rest is rerouted from there, with new numbers.

An outcome is `passed`, `failed`, or `skipped` if you didn't start the page. After a failure, clean up
the machine and describe it again when you can. Until then its further failures are `inconclusive`.
So is a failure whose setup is in doubt: a page that met one of its needs, directly or through others,
has since been edited or deleted, stands failed for that machine, or is no longer for its platform. So is
one whose need is destroyed by a page that the machine passed before it was edited, unless a later step
created that need again. The result names all those pages in `doubted_setup`.

A page's status is `untested`, `passed`, `failed`, `inconclusive`, or `outdated` if it has been edited
since it passed. A page that lists platforms is only for machines on those, and has a status on each,
from that platform's results and from the failures of machines with no platform. Its own `status` is
`failed` if it is on any of them, and `passed` if it is on all. The report has these lists:
- `failed`, each with the pages that it `blocks` and the listed `platforms` where it has failed, and
  `passed`.
- `waiting`: a machine for which it still awaits a test can get to it.
- `blocked`: none can, but one could if the failed pages that it's `behind` worked.
- `unreachable`: none could even then, in a chain of up to 24 pages. `missing` has its needs that no
  machine has and no page creates.
- `undecided`: the search gave up, since the page's own route is tangled or too long. Effort is held back
  for each page, so a few dozen such pages don't cost easy ones their answers, even on 900 machines. But
  a page that's hard on many machines may not be tried on all of them. And the report is one request, so
  if hundreds of pages are that hard, each of the others gets a smaller share of its effort. The
  platforms share that effort too, so a platform's own report may settle a page that the plain one can't.

## What's proved, checked and tested
A step is *stale* if its page has since been edited or deleted, stands failed for that machine, or is no
longer for its platform. A step's *setup* is the passed steps that met its needs, directly or through
others.

**Proved for every route,** including any that's added later (src/rules.stet). All but the last are also
checked on every write.
- A step has the needs, creates and destroys of the revision that it names, in any store that began empty.
- When a chain is made or moves on, none of its steps is stale, and nor is one that's added to it. One can
  still go stale while it waits for its volunteer.
- A page's words and declarations change only by a new revision, which starts as `outdated` wherever the
  page had passed, and otherwise as `untested`.
- A page gains a pass or a failure only from a new result for that page, revision and platform. The
  exception is that a withdrawal or a change of list counts a platform's earlier results afresh.
- A result is for the next step on one of its sender's machines, has that machine's platform, and uses
  that step up. It's `failed` only if nothing had failed on that machine since it was described, and its
  `doubted_setup` is empty. A machine never gives a step's number to another step.
- Only a writer edits a page or its list, or clears a failure. Only an admin withdraws results, and that's
  final. Only its owner changes a machine. Revisions and results never change.
- A page is `passed` on a platform that it lists only if its current revision passed there, by a result
  that isn't withdrawn. This holds for older data too. It relies on a check on every write, that no result
  is saved as already withdrawn.

**Proved of the functions that work out the answers.** That a route gives them what was sent, and saves
and sends what they return, is only tested. For a machine that was last described before setups were
tracked (see NOTES.md), finding its setups and keeping them through a correction are only tested too.
- Every page in a machine's chain has its needs met by the machine's facts and the pages before it,
  and that stays true as results arrive. For a new chain, and after a correction, this holds because
  it's checked on every call. That the planner finds chains which pass the check is only tested.
- Publishing saves just what it's given. It's an edit if the title, the words or any declaration
  differs, and otherwise it changes nothing.
- The next step's outcome is always taken, up to the daily limit, and no other step's is. A pass or a
  failure is saved as one result, for the page and revision that were tried, and changes no other page.
  It makes that page `passed` or `failed` only if that revision is still the latest.
- A step's verdict is `failed` just when it failed, nothing had failed on that machine since it was
  described, and `doubted_setup` is empty. That has just the pages of the stale steps in its setup, and
  those that the machine passed at an earlier revision, whose latest leaves one of its needs destroyed,
  where no later pass created that need. Finding that latest revision is only tested.
- A machine's facts change as the step declared after a pass, lose all that it creates or destroys
  after a failure, and stay the same after a skip.
- If a page lists platforms, a result on one doesn't change its status on another, so it makes no step
  or setup stale there. That the page is then still handed out there is only tested.
- A page's own status is `failed` just when it is on some platform, and `passed` just when it is on all.
  The choice among the other three is only tested.
- A change of list changes nothing else about the page, and leaves the platforms that stay as they were.
  That a newly listed one gets the right status is only tested.
- A withdrawal covers all of one sender's results and nobody else's. It changes no machine or result, and
  no page but those that lose a result. On those, every pass and failure that's left comes from a result
  that isn't withdrawn. **That they keep the passes and failures that other people gave them is only
  tested.**
- A correction adds and removes just the facts that it names, both in what the machine has and in its
  description, and changes the name only if it gives one. The machine keeps its platform and its record of
  what has passed, failed or been skipped there. It keeps as much of its chain as it's still ready for,
  under the same numbers. So it keeps its next step if that one's needs are still met.
- A correction changes no result, page or other machine, and one that's refused changes nothing. It's
  taken if the lengths of the description and `add` come to 200 or less. Just which others get 409, and
  which get 400, is only tested.
- A dismissal clears just the failures that came from the platform that it names, or all of them if it
  names none. Which requests are refused, and that those clear nothing, is only tested.
- Asking again leaves a chain alone, and so does a pass if the rest of the chain isn't stale.
- A reply shows each step with the number, page, revision and link that its result will count for,
  and marks it as stale just when it is.
- The report lists a page as `failed` or `passed` just when it is, and leaves no page out. A `blocked`
  page is neither, and every page that it's `behind` has failed. The same goes for a platform's report,
  of its pages and their statuses there. Choosing among `waiting`, `blocked`, `unreachable` and
  `undecided` is only tested, and so are a failed page's `blocks` and `platforms`.
- `GET /machines` has only the caller's machines. Someone else's makes no difference to
  `GET /machines/:id`, even to a refusal. NOTES.md says what others can learn in other ways.
- More views or a later edit never lowers a page's priority.

The proofs take the store's word for how its tables work. They cover calls that return, so they don't
rule out a panic or a request that runs out of time, either of which fails and saves nothing.

**Only checked, on every write:** the limits on pages, platforms, machines and results a day.

**Only tested**
- That work and ways around broken pages are found when they exist, that they're as short as they can
  be, that a detour keeps the most goals, and that a page which is stuck behind a failure is reported
  as `blocked`, with failures that explain it. These are compared with a brute-force model on small
  random manuals. New chains and the report are also compared on manuals of 149 pages that are shaped
  like a real product's, with up to 2,400 plugins added. The searches have a limited effort, so they can
  miss a route.
- That pages which are out of reach hide no others from someone who keeps asking, even if the manual
  changes meanwhile, and that the search for work ends. So is finding a page that was passed over, once
  a correction has given the machine its needs.
- That after a withdrawal, a dismissal or a change of list, each page has the statuses that its history
  would give it, and which pages are held back from whom. These are compared with the model too.
- The number that a withdrawal returns, that its sender's later results count, and that `doubted_setup`
  is sorted and has no repeats.
- That up to 48 hard pages, on up to 900 machines and eight platforms, change no other page's place in the
  report.
- That a page which was saved before there were platforms keeps its status, and that a chain which was
  saved before its steps had numbers of their own keeps those that it showed.
- The order of the queue, who may read what, who may appoint or remove members, and that no reply to
  another volunteer gives away an idle machine.
- Simultaneous requests, and crashes and disk faults while a result is saved.
- The largest manual, of 5,000 pages, through the built server. By hand, with the worst such manuals
  that we could make, a request for work took up to 0.3 s, a detour 0.3 s and the report 4.8 s. With
  4,900 hard pages at the head of the queue, it took 123 requests to get past them. A withdrawal reads
  all the results of the pages that it changes. That took 0.5 s for a million, and a change gets about
  a second, so at twice that it may be refused. A change of list reads all of its page's results too, and
  takes about as long. Listing eight platforms on every page made the plain report up to 0.4 s slower.
  The largest correction took 0.1 s with its detour, on 5,000 pages that weren't tangled.
