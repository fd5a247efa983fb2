// The routes by which volunteers describe their machines, ask for work and say how it went.
import error
import format
import json { Json }
import server/http { Created, Reply, Request, Response, SignedIn }
import server/verbs { Verbs }
import /src/access
import /src/chains { Step }
import /src/facts { Platform, tidy }
import /src/machines {
  Correction, Description, Machine, Name, NotTheNextStep, Outcome, TooManyFacts,
}
import /src/pages { Verdict }
import /src/results { Note }
import /src/state { database, State }

pub fn add_routes(edit router: http.Router<Text>) {
  router.read("GET /machines", list_machines)
  router.read("GET /machines/:id", show_machine)
  router.write("POST /machines", add_machine)
  router.write("PUT /machines/:id", describe_machine)
  router.write("DELETE /machines/:id", delete_machine)

  // Planning reads every page.
  router.with(http.Options { cpu: 1s }, group => {
    group.write("POST /machines/:id/work", ask_for_work)
    group.write("POST /machines/:id/results", send_result)
    group.write("POST /machines/:id/corrections", correct_machine)
  })
}

data StepReply is Json {
  step: Int,
  page: Text,
  revision: Int,
  title: Text,
  link: Text,  // Where to read the words that are to be tested.
  is_goal: Bool,
  is_stale: Bool,
}

data MachineReply is Json {
  id: Text,
  name: Text,
  platform: Text?,
  facts: List<Text>,
  first_failure: Text?,
  chain: List<StepReply>,
}

spec fn shows_step(shown: StepReply, state: State, machine: Machine, at: Int) -> Bool {
  machine.chain.get(at) is some(step)
    and shown.step == step.number
    and (shown.page, shown.revision) == (step.page, step.revision)
    and shown.link == "/pages/{step.page}/revisions/{step.revision}"
    and shown.is_stale == not state.is_current(step, machine.platform)
}

fn machine_reply(state: State, id: Str, machine: Machine) -> MachineReply {
  // Each step is shown with the number, the page and the revision that its result will count for,
  // and is marked if its page has since been edited, deleted or found broken, or is no longer for
  // the machine.
  claim result.chain.size == machine.chain.size
  claim every at, shown in result.chain { shows_step(shown, state, machine, at) }

  var chain = List<StepReply>()
  for step in machine.chain {
    Step { page, revision, is_goal, .. } = step
    title = state.revisions.read((page, revision), content => content.title)
      else panic("revisions are kept for good")
    link = "/pages/{page}/revisions/{revision}"
    chain.push(StepReply {
      step: step.number,
      page,
      revision,
      title,
      link,
      is_goal,
      is_stale: state.is_stale(page, revision, machine.platform),
    })
  }

  MachineReply {
    id,
    name: machine.name,
    platform: machine.platform,
    facts: machine.facts.keys().sorted(),
    first_failure: machine.first_failure,
    chain,
  }
}

data MachinesReply is Json { items: List<MachineReply> }

fn list_machines(caller: SignedIn<Text>, request: Request) -> MachinesReply {
  database.read(request, state => machines_seen_by(state, caller.id))
}

fn machines_seen_by(state: State, member: Str) -> MachinesReply {
  claim every item in result.items { state.machines.row((member, item.id))?.name == item.name }

  owned = access.own_machines(state, member)
  MachinesReply { items: owned.map(((id, machine)) => machine_reply(state, id, machine)) }
}

fn show_machine(caller: SignedIn<Text>, request: Request, id: Str) -> MachineReply {
  database.read(request, state => machine_seen_by(state, caller.id, id))
}

fn machine_seen_by(state: State, member: Str, id: Str) -> MachineReply {
  machine_reply(state, id, access.own_machine(state, member, id))
}

type Seen = shown(MachineReply) | refused(error.Error)

fn look_at(state: State, member: Str, id: Str) -> Seen {
  :shown(machine_seen_by(state, member, id) catch refusal { return :refused(refusal) })
}

// Adding, changing or removing someone else's machine makes no difference to what a member is told
// about any id, even in a refusal. Nothing calls this, since it's only here to be proved.
pub fn others_machines_are_hidden(
  edit state: State,
  member: Str,
  id: Str,
  key: (Text, Text),
  other: Machine?,
) -> ProofOnly<Bool> fails nothing {
  claim result

  if key.0 == member { return proof_only(true) }
  before = look_at(state, member, id)
  if other is some(machine) { state.machines.put(key, machine) } else { state.machines.remove(key) }
  after = look_at(state, member, id)
  proof_only(identical(before, after))
}

data MachineForm is Json { name: Name, facts: Description, platform: Platform? }

fn add_machine(caller: SignedIn<Text>, request: Request, form: MachineForm) -> Response {
  database.write(request, caller, (state, tx) => {
    (id, machine) = (tx.new_id(), Machine(form.name, tidy(form.facts), tx.now, form.platform))
    state.machines.insert((tx.user_id, id), machine)
    Created(machine_reply(state, id, machine)).respond()
  })
}

fn describe_machine(
  caller: SignedIn<Text>,
  request: Request,
  id: Str,
  form: MachineForm,
) -> Response {
  database.write(request, caller, (state, tx) => {
    var machine = access.own_machine(state, tx.user_id, id)
    machine.describe(form.name, tidy(form.facts), tx.now, form.platform)
    state.machines.put((tx.user_id, id), machine)
    http.json_of(200, machine_reply(state, id, machine))
  })
}

fn correct_machine(
  caller: SignedIn<Text>,
  request: Request,
  id: Str,
  correction: Correction,
) -> Response {
  database.write(request, caller, (state, tx) => {
    machine = save_correction(edit state, tx.user_id, id, correction, tx.now)
    http.json_of(200, machine_reply(state, id, machine))
  })
}

fn save_correction(
  edit state: State,
  member: Str,
  id: Str,
  correction: Correction,
  now: Moment,
) -> Machine {
  // A correction that's refused changes nothing.
  claim if fails { identical(state, old state) }

  // It changes no result, no page and no other machine.
  claim identical(state, State { ..old state, machines: state.machines })
  claim state.machines.differs_only_at((old state).machines, (member, id))

  // It changes only what it names.
  claim if succeeds {
    identical(state.machines.row((member, id)), some(result))
      and (old state).machines.row((member, id)) is some(was)
      and result.is_corrected(was, correction)
  }

  // It never takes away or renumbers the next step while the machine is still ready for that.
  claim if succeeds
      and (old state).machines.row((member, id)) is some(was)
      and was.chain.first() is some(next)
      and every need in next.effects.needs { result.facts.has(need) } {
    result.chain.first() == next
  }

  claim if (old state).machines.row((member, id)) is some(was)
      and was.described.size + correction.add.size <= 200 {
    succeeds
  }

  var machine = access.own_machine(state, member, id)
  state.take_correction(member, edit machine, correction, now) catch TooManyFacts(_) {
    fail error.conflict("a description has at most 200 facts", code: "too_many_facts")
  }

  state.machines.put((member, id), machine)
  machine
}

fn delete_machine(caller: SignedIn<Text>, request: Request, id: Str) -> Response {
  database.write(request, caller, (state, tx) => {
    _ = access.own_machine(state, tx.user_id, id)
    state.machines.remove((tx.user_id, id))
    http.empty(204)
  })
}

data WorkReply is Json { is_searching: Bool, machine: format.Flat<MachineReply> }

fn ask_for_work(caller: SignedIn<Text>, request: Request, id: Str) -> Response {
  database.write(request, caller, (state, tx) => {
    var machine = access.own_machine(state, tx.user_id, id)
    state.find_work(edit machine, tx.now)
    state.machines.put((tx.user_id, id), machine)
    http.json_of(200, WorkReply {
      is_searching: machine.sweep.is_unfinished,
      machine: format.Flat { value: machine_reply(state, id, machine) },
    })
  })
}

data ResultForm is Json { step: Int, outcome: Outcome, note: Note = "" }

data ResultReply is Json {
  verdict: Verdict?,
  doubted_setup: List<Text>,
  machine: format.Flat<MachineReply>,
}

fn send_result(caller: SignedIn<Text>, request: Request, id: Str, form: ResultForm) -> Response {
  database.write(request, caller, (state, tx) => {
    var machine = access.own_machine(state, tx.user_id, id)
    judgment = state.take_outcome(
      edit tx,
      edit machine,
      form.step,
      form.outcome,
      form.note,
    ) catch NotTheNextStep(_) {
      fail error.conflict("that isn't this machine's next step", code: "not_next_step")
    }

    state.machines.put((tx.user_id, id), machine)
    http.json_of(200, ResultReply {
      verdict: judgment.verdict,
      doubted_setup: judgment.doubted_setup,
      machine: format.Flat { value: machine_reply(state, id, machine) },
    })
  })
}
