// The years that a glacier's record is kept in.

import time
import ./stakes { Period }

// It runs from one end of summer to the next.
pub data Year { whole: Period, winter_end: time.Date? }
  where winter_end is not some(end) or whole.start < end < whole.end

pub fn Year.winter(self) -> Period? { Period { start: @whole.start, end: try @winter_end } }
