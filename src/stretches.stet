// A stretch is a run of a log's samples with no neighbors over one and a half intervals apart.
import ./sensor_log { SensorLog }

// Whether one of the log's stretches has all the time from `start` to `end`.
pub spec fn covers(log: SensorLog, start: Int, end: Int) -> Bool {
  times = log.times
  times.size > 0
    and times[0] <= start <= end <= times[times.size - 1]
    and every i in 1..times.size {
      if 2 * (times[i] - times[i - 1]) > 3 * log.interval {
        end <= times[i - 1] or times[i] <= start
      }
    }
}
