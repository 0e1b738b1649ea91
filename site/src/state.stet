// The log that's on show, and what has been worked out from it.
import ./clock
import ./example { example_log }
import ./report { Report, in_written_order }

var example = example_log(clock.today)

pub live log = @example
pub live report = Report(in_written_order(@log.letters), clock.today)
