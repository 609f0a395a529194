// Runs the flows and the links by turns, each for a whole window of time.
//
// A packet affects nothing until it has crossed its link, and on its last link, until its
// acknowledgment is back. So flows can run that far ahead of the links, and offer their packets in
// batches. The result is that of taking all events in order of time, with those at the same time in
// this order: the links' and then the flows', each in the scenario's order.
//
// When there's enough to do, all the shards work at once, on several cores. The flows then run one
// window while the links answer the one before, so a window can only be half as long.
import parallel
import ./agenda { idle }
import ./layout { Division, Layout }
import ./meters { Ledger, Meters }
import ./offers { max_span }
import ./scenario { Scenario }
import ./shards { Channel, FlowShard, LinkShard, Mail }
import ./units { Time }

// Windows are shortened to keep to about this many offers, so that they stay in the cache.
const most_offers = 8000

// A window with fewer offers than this isn't worth sharing among cores.
const fewest_for_cores = 200

type Shard = flows(FlowShard) | links(LinkShard)

// A shard, and the mail that it writes in this step.
type Worker { shard: Shard, mail: Mail = Mail() }

// What every shard may read in one step.
data Turn {
  last_start: Int,
  last_end: Int,
  start: Int,
  end: Int,
  channels: [Channel],
  offers_made: [Mail],
  answers: [Mail],
}

fn Worker.step(edit self, turn: Turn) {
  match edit @shard {
    :flows(shard) => shard.step(turn.start, turn.end, turn.channels, turn.answers, edit @mail)
    :links(shard) => {
      shard.step(turn.last_start, turn.last_end, turn.channels, turn.offers_made, edit @mail)
    }
  }
}

fn Worker.read_meters(edit self, now: Time, edit meters: Meters) {
  match edit @shard {
    :flows(shard) => shard.read_meters(now, edit meters)
    :links(shard) => shard.read_meters(edit meters)
  }
}

pub type Simulation {
  channels: List<Channel>,
  workers: List<Worker>,  // Link shards come first, since a busy one should start first.
  posted: List<Mail>,     // What each wrote in the last step.
  link_shards: Size,
  flow_count: Size,
  link_count: Size,
  busy_from: Int,
  is_busy: Bool = false,  // Whether the last window had that many offers.
  window_start: Int = 0,  // The flows' last window ran from this up to `now`.
  now: Int = 0,
  longest_span: Int = max_span,
  offered: Int = 0,   // The number of offers in `posted`.
  answered: Int = 0,  // And of answers.
}

pub fn Simulation.new(scenario: Scenario) -> Simulation {
  Simulation.divided(scenario, Division.suiting(scenario, fewest_for_cores), fewest_for_cores)
}

// The division and `busy_from` only change how fast it runs.
pub fn Simulation.divided(scenario: Scenario, division: Division, busy_from: Int) -> Simulation {
  Layout { channels, flow_shards, link_shards } = Layout(scenario, division)
  link_shard_count = link_shards.size
  var workers = List<Worker>()
  for shard in take link_shards { workers.push(Worker { shard: :links(shard) }) }
  for shard in take flow_shards { workers.push(Worker { shard: :flows(shard) }) }
  Simulation {
    channels,
    posted: List.filled(workers.size, Mail()),
    workers,
    link_shards: link_shard_count,
    flow_count: scenario.flows.size,
    link_count: scenario.links.size,
    busy_from,
  }
}

// Runs the events that come before `end`, and returns what was counted since the last call.
pub fn Simulation.run_until(edit self, end: Time) -> Meters {
  require end >= @now

  while @now < end or @offered + @answered > 0 {
    (start, stop) = @next_window(end)
    @step(start, stop)
  }

  if @is_busy and @flow_count >= @busy_from + @link_count {
    var parts = List.filled(@workers.size, Meters(@link_count))
    edit workers = @workers[..]
    parallel.each_index(workers.size, at => workers[at].read_meters(end, edit parts[at]))
    return Meters.joined(parts, @link_count)
  }

  var meters = Meters(@link_count)
  for edit worker in @workers { worker.read_meters(end, edit meters) }
  meters
}

// The window ends before anything that hasn't been answered can have an effect. It's empty if the
// flows have to wait for the links.
fn Simulation.next_window(self, end: Time) -> (Int, Int) {
  var start = @now
  if @offered + @answered == 0 {
    start = end
    for worker in @workers {
      if worker.shard is :flows(shard) { start = min(start, shard.next_event()) }
    }
  }

  unanswered = if @offered > 0 { @window_start } else { start }
  var horizon = idle
  for worker in @workers {
    if worker.shard is :links(shard) { horizon = min(horizon, shard.horizon(unanswered)) }
  }

  if @is_busy {
    horizon = min(horizon, start + (horizon - unanswered).ceil_div(2))
  }

  (start, max(start, min(min(horizon, end), start + @longest_span)))
}

// The flows run a window, while the links answer the one before it.
fn Simulation.step(edit self, start: Int, end: Int) {
  (offers_made, answers) = (@posted[@link_shards..], @posted[..@link_shards])
  turn = Turn {
    last_start: @window_start,
    last_end: @now,
    start,
    end,
    channels: @channels,
    offers_made,
    answers,
  }

  if @is_busy {
    @workers.parallel_each((_, edit worker) => worker.step(turn))
  } else {
    for edit worker in @workers { worker.step(turn) }
  }

  for index, edit worker in @workers { swap(edit worker.mail, edit @posted[index]) }
  @answered = @offered
  @offered = @posted[@link_shards..].sum(mail => mail.size())
  (@window_start, @now) = (start, end)
  if end > start { @is_busy = @offered >= @busy_from }
  if @offered > most_offers {
    @longest_span = max((end - start) / @offered * most_offers, 1)
  } else if end - start == @longest_span {
    @longest_span = min(@longest_span + @longest_span / 8 + 1, max_span)
  }
}

pub fn Simulation.ledger(self) -> Ledger {
  claim result.sent == result.delivered + result.dropped + result.queued + result.in_transit

  var ledger = Ledger { sent: 0, delivered: 0, dropped: 0, queued: 0, in_transit: 0 }
  for worker in @workers {
    if worker.shard is :flows(shard) { shard.add_to_ledger(@now, edit ledger) }
  }

  if ledger.sent != ledger.delivered + ledger.dropped + ledger.queued + ledger.in_transit {
    panic("some bytes aren't accounted for")
  }

  ledger
}
