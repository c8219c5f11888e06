// Generated recordings of five services. Times are short, so that ties are common.
import random
import ./breakdown { Breakdown }
import ./plan { Name, Service, ServiceList }
import ./recording { Recording, Start }

pub type Position = Int where 0 <= it < 5
pub type Ticks = Int where 0 <= it <= 3

const tick = 50

// A service keeps those of its `needs` that come before it, including any repeats.
pub data DrawnRecording {
  needs: [[Position; 4]; 5],
  screen: Position,
  starts: [[[Ticks; 5]; 5]; 3],
  order_seed: u32,
}

pub fn name_of(service: Int) -> Name { "s:{service}" }

pub fn DrawnRecording.recording(self) -> Recording {
  var services = List.filled_by(@needs.size, service => Service {
    name: name_of(service),
    command: ["true"],
    after: @needs[service].filter(need => need < service).map(need => name_of(need)),
    ready: :exit,
  })

  var rng = random.new(@order_seed)
  rng.shuffle(edit services)
  Recording {
    list: ServiceList { screen: name_of(4 - @screen), services, reset: none },
    starts: @starts.map(ticks => start_of(ticks)),
  }
}

fn start_of(ticks: [[Ticks; 5]]) -> Start {
  var start = Start { times: Map() }
  for service, categories in ticks {
    start.times[name_of(service)] = Breakdown {
      computing: categories[0] * tick,
      queueing: categories[1] * tick,
      storage: categories[2] * tick,
      sleep: categories[3] * tick,
      unexplained: categories[4] * tick,
    }
  }

  start
}
