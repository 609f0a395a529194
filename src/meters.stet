// What's counted over one stretch of a run. Counts are of packets unless they say bytes.

pub data Meters { links: List<LinkMeter>, flows: List<FlowMeter> }

pub data LinkMeter {
  accepted: Int = 0,
  dropped: Int = 0,
  carried_bytes: Int = 0,  // Those that reached the far end.
  total_wait: i128 = 0,    // Of the packets that were accepted.
  max_wait: Int = 0,
}

pub data FlowMeter {
  sent: Int = 0,
  dropped: Int = 0,  // Whenever they were sent.
  dropped_of_sent: Int = 0,  // Of those that were sent in this stretch.
  delivered: Int = 0,  // Before the flow stopped, since its rate is for the time that it was on.
  total_wait: i128 = 0,  // Of the packets that were delivered, in all the queues on their path.
  window: Int = 0,  // At the end of the stretch. It's 0 if the flow hadn't started.
}

// The flows' meters are added as they're read.
pub fn Meters.new(link_count: Size) -> Meters {
  Meters { links: List.filled(link_count, LinkMeter {}), flows: [] }
}

pub fn FlowMeter.since(self, earlier: FlowMeter) -> FlowMeter {
  FlowMeter {
    sent: @sent - earlier.sent,
    dropped: @dropped - earlier.dropped,
    dropped_of_sent: @dropped_of_sent - earlier.dropped_of_sent,
    delivered: @delivered - earlier.delivered,
    total_wait: @total_wait - earlier.total_wait,
    window: @window,
  }
}

// Where all the bytes are at one moment.
pub data Ledger { sent: Int, delivered: Int, dropped: Int, queued: Int, in_transit: Int }

// The bytes that were sent, and are nowhere.
pub spec fn Ledger.missing(self) -> Int { @sent - (@delivered + @dropped + @queued + @in_transit) }
