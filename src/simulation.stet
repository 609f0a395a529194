// Runs the flows and the links by turns, each for a stretch of time that's called an epoch.
//
// A packet at a shared link affects nothing until it comes to the next one, or from the last, until
// its acknowledgment is back. So flows can run that far ahead of the links, and offer their packets
// in batches. The result is that of taking all events in order of time, with those at the same time
// in this order: the links' and then the flows', each in the scenario's order.
//
// When there's enough to do, all the shards work at once, on several cores. The flows then run one
// epoch while the links answer the one before, so an epoch can only be half as long.
import parallel
import ./agenda { Agenda, idle }
import ./assignment { Assignment }
import ./division { Division }
import ./epoch { Epoch }
import ./flow_shard { FlowShard }
import ./layout { Layout }
import ./link_shard { LinkShard }
import ./mail { Channel, Mail }
import ./meters { FlowMeter, Ledger, Meters }
import ./offers { max_span }
import ./scenario { Scenario }
import ./units { Time }

// Epochs are shortened to keep to about this many offers, so that they stay in the cache.
const most_offers = 16_000

// An epoch with fewer offers than this isn't worth sharing among cores.
const fewest_for_cores = 400

type Shard = flows(FlowShard) | links(LinkShard)

// A shard, its position among those of its kind, and the mail that it writes in this step.
type Worker { shard: Shard, number: Size, mail: Mail = Mail() }

spec fn Worker.has_new_offers(self) -> Bool { @shard is :flows(shard) and shard.has_new_offers() }
spec fn Worker.has_old_offers(self) -> Bool { @shard is :flows(shard) and shard.has_old_offers() }
spec fn Worker.is_at_rest(self) -> Bool { not @has_new_offers() and not @has_old_offers() }

// What every shard may read in one step.
data Turn {
  last_epoch: Epoch,
  epoch: Epoch,
  channels: [Channel],
  has_cleared: [Bool],
  offers_made: [Mail],
  answers: [Mail],
}

fn Worker.step(edit self, turn: Turn) {
  claim @has_old_offers() == (old self).has_new_offers()
  claim if @has_new_offers() { @mail.size() > 0 }

  match edit @shard {
    :flows(shard) => shard.step(turn.epoch, turn.channels, turn.answers, edit @mail)
    :links(shard) =>
      shard.step(turn.last_epoch, turn.channels, turn.has_cleared, turn.offers_made, edit @mail)
  }
}

fn Worker.read_all_meters(edit self, now: Time, edit meters: Meters) {
  claim @is_at_rest() == (old self).is_at_rest()

  match edit @shard {
    :flows(shard) => shard.read_all_meters(now, edit meters)
    :links(shard) => shard.read_all_meters(edit meters)
  }
}

fn Worker.read_flow_meters(edit self, now: Time, flows: [Size], edit meters: List<FlowMeter>) {
  claim @is_at_rest() == (old self).is_at_rest()

  if edit @shard is :flows(shard) { shard.read_flow_meters(now, flows, edit meters) }
}

// How the next step is run.
type Mode =
  | in_turn   // On one core. It starts and ends at rest.
  | together  // On several cores, with the links an epoch behind the flows.
  | draining  // The same, but the flows stand still until the last offers have been answered.

pub type Simulation {
  channels: List<Channel>,
  workers: List<Worker>,
  offers_made: List<Mail>,  // What each flow shard wrote in the last step.
  answers: List<Mail>,      // And each link shard.
  link_count: Size,
  duration: Time,
  has_cleared: List<Bool>,  // Whether each flow's lookaheads have ceased to matter.
  clearings: Agenda,        // When each may next turn out to have cleared.
  busy_from: Int,
  // An epoch with `busy_from` offers sets this, and it lasts while they have a quarter as many.
  is_busy: Bool = false,
  last_epoch: Epoch = Epoch { start: 0, end: 0, reading: 0 },
  longest_span: Int = max_span,
  offered: Size = 0,                  // How many offers the links have yet to answer.
  answered: Size = 0,                 // How many answers the flows have yet to take.
  pub readonly epoch_count: Int = 0,  // Tests judge its speed by this, which needs no clock.
}
  claim every worker in @workers {
    (@offered > 0 or not worker.has_new_offers()) and (@answered > 0 or not worker.has_old_offers())
  }

// How far the flows have run.
fn Simulation.now(self) -> Time { @last_epoch.end }

// Whether every offer has been answered.
pub fn Simulation.is_at_rest(self) -> Bool { @offered + @answered == 0 }

fn Simulation.mode(self) -> Mode {
  if @is_busy { :together } else if @is_at_rest() { :in_turn } else { :draining }
}

// Whether each flow's packets that were sent equal those delivered, dropped, queued or in transit.
pub spec fn Simulation.is_balanced(self) -> Bool {
  every worker in @workers {
    if worker.shard is :flows(shard) { shard.is_balanced() }
  }
}

spec fn sent_bytes(workers: [Worker]) -> Int {
  workers.sum(worker => if worker.shard is :flows(shard) { shard.sent_bytes() } else { 0 })
}

pub fn Simulation.new(scenario: Scenario) -> Simulation {
  assignment = Assignment(scenario)
  division = Division.suiting(scenario, assignment, fewest_for_cores)
  Simulation.divided(scenario, assignment, division, fewest_for_cores)
}

// One that has run the warmup, and leaves it out of the next reading.
pub fn Simulation.warmed_up(scenario: Scenario) -> Simulation {
  var simulation = Simulation(scenario)
  simulation.run_until(scenario.warmup)
  _ = simulation.read_all_meters()
  simulation
}

// The division and `busy_from` only change how fast it runs.
pub fn Simulation.divided(
  scenario: Scenario,
  assignment: Assignment,
  division: Division,
  busy_from: Int,
) -> Simulation {
  Layout { channels, flow_shards, link_shards } = Layout(scenario, assignment, division)
  offers_made = List.filled(flow_shards.size, Mail())
  answers = List.filled(link_shards.size, Mail())
  var workers = List<Worker>()
  for number, shard in take link_shards { workers.push(Worker { shard: :links(shard), number }) }
  for number, shard in take flow_shards { workers.push(Worker { shard: :flows(shard), number }) }

  // Each core takes a stretch of the list. This gives it both kinds, with a link shard first.
  workers.sort_by(worker => {
    if worker.shard is :links(_) {
      worker.number * offers_made.size
    } else {
      worker.number * answers.size
    }
  })

  var clearings = Agenda(scenario.flows.size)
  for number, flow in scenario.flows { clearings.bring_forward(number, flow.stop) }

  Simulation {
    channels,
    workers,
    offers_made,
    answers,
    link_count: scenario.links.size,
    duration: scenario.duration,
    has_cleared: scenario.flows.map(_ => false),
    clearings,
    busy_from,
  }
}

// Runs the events that come before `end`.
pub fn Simulation.run_until(edit self, end: Time) {
  require @now() <= end <= @duration
  claim @is_at_rest()

  while @now() < end or not @is_at_rest() {
    if @clearings.earliest() <= @now() { @note_clearings() }
    epoch = @plan_epoch(reading: end)
    match @mode() {
      :in_turn => @step_in_turn(epoch)
      :together | :draining => @step_together(epoch)
    }
  }
}

// Returns what each link and each flow has counted since it was last read.
pub fn Simulation.read_all_meters(edit self) -> Meters {
  proved require @is_at_rest()
  claim @is_at_rest()
  claim @is_balanced() by { balances_at_rest(self) }

  now = @now()
  var meters = Meters(@link_count)
  for edit worker in @workers { worker.read_all_meters(now, edit meters) }
  meters
}

// The same for just these flows, and it spends no time on the others. They have to be in the
// scenario's order.
pub fn Simulation.read_flow_meters(edit self, flows: [Size]) -> List<FlowMeter> {
  proved require @is_at_rest()
  claim @is_at_rest()
  claim @is_balanced() by { balances_at_rest(self) }

  now = @now()
  if @is_busy and flows.size >= @busy_from {
    var parts = List.filled(@workers.size, List<FlowMeter>())
    edit workers = @workers[..]
    parallel.each_index(
      workers.size,
      at => workers[at].read_flow_meters(now, flows, edit parts[at]),
    )
    return parts.flatten()
  }

  var meters = List<FlowMeter>()
  for edit worker in @workers { worker.read_flow_meters(now, flows, edit meters) }
  meters
}

proof fn balances_at_rest(simulation: Simulation) {
  require simulation.is_at_rest()
  claim simulation.is_balanced() by {
    prove every worker in simulation.workers {
      if worker.shard is :flows(shard) { shard.is_balanced() }
    } by {
      if worker.shard is :flows(shard) { flow_shard.balances_at_rest(shard) }
    }
  }
}

fn Simulation.note_clearings(edit self) {
  @clearings.run_due(@now() + 1, flow => {
    for worker in @workers {
      if worker.shard is :flows(shard) and shard.earliest_clearing(flow) is some(time) {
        return time
      }
    }

    @has_cleared[flow] = true
    idle
  })
}

// The epoch ends before anything that hasn't been answered can have an effect, so it's empty if the
// flows have to wait for the links.
fn Simulation.plan_epoch(edit self, reading: Time) -> Epoch {
  start = if @is_at_rest() { @next_event(reading) } else { @now() }
  unanswered = if @offered > 0 { @last_epoch.start } else { start }
  horizon = @update_horizon(unanswered)
  safe_end = match @mode() {
    :in_turn => horizon
    // Two epochs have to fit before the horizon, for the flows and the links to work at once.
    :together => min(horizon, start + (horizon - unanswered).ceil_div(2))
    :draining => start
  }

  Epoch { start, end: max(start, min(min(safe_end, reading), start + @longest_span)), reading }
}

// When a flow next has something to do, or `latest` if that's sooner.
fn Simulation.next_event(self, latest: Time) -> Int {
  var next: Int = latest
  for worker in @workers {
    if worker.shard is :flows(shard) { next = min(next, shard.next_event()) }
  }

  // A flow may only learn that it was due to retire after that time has passed.
  max(next, @now())
}

// Brings the lookaheads up to date, and returns the earliest time that can be affected by the
// answers to offers from `unanswered` on. A second pass over the shards would slow short epochs.
fn Simulation.update_horizon(edit self, unanswered: Int) -> Int {
  var horizon = idle
  for edit worker in @workers {
    if edit worker.shard is :links(shard) {
      shard.update_lookaheads(unanswered, @has_cleared)
      horizon = min(horizon, shard.horizon(unanswered))
    }
  }

  horizon
}

// The flows run an epoch, while the links answer the one before it.
fn Simulation.step_together(edit self, epoch: Epoch) {
  turn = Turn {
    last_epoch: @last_epoch,
    epoch,
    channels: @channels,
    has_cleared: @has_cleared,
    offers_made: @offers_made,
    answers: @answers,
  }

  @workers.parallel_each((_, edit worker) => worker.step(turn))
  var count: Size = 0
  for index, edit worker in @workers {
    invariant every at, one in @workers {
      (@offered > 0 or not one.has_old_offers())
        and (not one.has_new_offers() or if at < index { count > 0 } else { one.mail.size() > 0 })
    }

    if worker.shard is :flows(_) { count += worker.mail.size() }
    edit posted = if worker.shard is :flows(_) { @offers_made } else { @answers }
    swap(edit worker.mail, edit posted[worker.number])
  }

  (@answered, @offered) = (@offered, count)
  @end_epoch(epoch, count)
}

// The flows run an epoch, the links answer it, and the flows take those answers, all on one core.
fn Simulation.step_in_turn(edit self, epoch: Epoch) {
  proved require @is_at_rest()

  var count: Size = 0
  for edit worker in @workers {
    if edit worker.shard is :flows(shard) and shard.next_event() < epoch.end {
      shard.make_offers(epoch, edit @offers_made[worker.number])
      count += @offers_made[worker.number].size()
    }
  }

  @offered = count
  @end_epoch(epoch, count)
  if count == 0 { return }
  for edit worker in @workers {
    if edit worker.shard is :links(shard) {
      shard.step(epoch, @channels, @has_cleared, @offers_made, edit @answers[worker.number])
    }
  }

  for edit worker in @workers {
    if edit worker.shard is :flows(shard) and shard.has_new_offers() {
      shard.take_prompt_answers(epoch, @channels, @answers)
      @offers_made[worker.number].clear()
    }
  }

  @offered = 0
}

// Lets the number of offers in an epoch decide how the next is run.
fn Simulation.end_epoch(edit self, epoch: Epoch, count: Int) {
  @last_epoch = epoch
  @epoch_count += 1
  if epoch.length() > 0 {
    @is_busy = count >= if @is_busy { @busy_from / 4 } else { @busy_from }
  }

  if count > most_offers {
    @longest_span = max(epoch.length() / count * most_offers, 1)
  } else if epoch.length() == @longest_span {
    @longest_span = min(@longest_span + @longest_span / 8 + 1, max_span)
  }
}

pub fn Simulation.ledger(self) -> Ledger {
  proved require @is_at_rest()
  claim result.sent == sent_bytes(@workers)
  claim result.sent == result.delivered + result.dropped + result.queued + result.in_transit

  var ledger = Ledger { sent: 0, delivered: 0, dropped: 0, queued: 0, in_transit: 0 }
  for worker in @workers {
    if worker.shard is :flows(shard) { shard.add_to_ledger(@now(), edit ledger) }
  }

  ledger
}
