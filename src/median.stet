// The typical time over several starts, which one odd start can't drag away.
import ./breakdown { Micros }

// The middle time, or the lower of the two middle ones.
pub spec fn is_median(median: Int, times: [Micros]) -> Bool {
  times.count(time => time < median) * 2 < times.size
    and times.count(time => time <= median) * 2 >= times.size
}

pub fn of_times(times: [Micros]) -> Micros {
  require times.size > 0
  claim is_median(result, times) and times.has(result)

  times.sorted()[(times.size - 1) / 2]
}

pub proof fn the_slowest_can_get_slower(times: [Micros], slowest: Size, slower: Micros) {
  require times.size >= 2, slowest < times.size, slower >= times[slowest]
  require every time in times { time <= times[slowest] }
  claim of_times(times.with_item_at(slowest, slower)) == of_times(times)
}
