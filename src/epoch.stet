import ./units { Time }

// A stretch of time that the flows run in one go, from `start` up to `end`. All that affects them
// in it has been answered already. The meters will next be read at `reading`, which is no earlier
// than its end, so no link may be given a packet that comes then or later.
pub data Epoch { start: Time, end: Time, reading: Time }

pub fn Epoch.length(self) -> Int { @end - @start }
