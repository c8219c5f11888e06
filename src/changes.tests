import ./breakdown { Breakdown }
import ./drawn_recordings { DrawnRecording, Position, name_of }
import ./summary { Average }

type Amount = Int where 0 <= it <= 300
data DrawnCut { service: Position, category: Category, amount: Amount? }

// A link is dropped if the recording has it, and is otherwise added.
data DrawnLink { service: Position, need: Position }

fn DrawnLink.is_in(self, recorded: Recording) -> Bool {
  recorded.list.services.any(
    service => service.name == name_of(@service) and service.after.has(name_of(@need))
  )
}

fn DrawnLink.argument(self) -> Text { "{name_of(@service)}:{name_of(@need)}" }

fn DrawnCut.argument(self) -> Text {
  "{name_of(@service)}:{@category.name}" + (@amount.map(amount => "={amount}us") else "")
}

fn predicted(recorded: Recording, cuts: [DrawnCut], links: [DrawnLink]) -> Recording {
  drops = links.filter(link => link.is_in(recorded)).map(link => link.argument())
  adds = links.filter(link => not link.is_in(recorded)).map(link => link.argument())
  parse(recorded.list, cuts.map(cut => cut.argument()), drops, adds).applied_to(recorded)
}

fn edited_by_hand(recorded: Recording, cuts: [DrawnCut], links: [DrawnLink]) -> Recording {
  var list = copy recorded.list
  for link in links {
    edit service = list.services.first_where(each => each.name == name_of(link.service))
      else panic("it's listed")
    if link.is_in(recorded) {
      service.after.retain(need => need != name_of(link.need))
    } else {
      service.after.push_unique(name_of(link.need))
    }
  }

  starts = recorded.starts.map(start => {
    var edited = start
    for name, startup in start.times {
      own = cuts.filter(cut => name_of(cut.service) == name)
      edited.times[name] = Breakdown {
        computing: time_left(startup.computing, :computing, own),
        queueing: time_left(startup.queueing, :queueing, own),
        storage: time_left(startup.storage, :storage, own),
        sleep: time_left(startup.sleep, :sleep, own),
        unexplained: time_left(startup.unexplained, :unexplained, own),
      }
    }

    edited
  })

  Recording { list, starts }
}

fn time_left(measured: Micros, category: Category, cuts: [DrawnCut]) -> Micros {
  max(
    measured - cuts.filter(cut => cut.category == category).sum(cut => cut.amount else measured),
    0,
  )
}

test "changes give the recording that editing it by hand would" (
  drawn: DrawnRecording,
  cuts: List<DrawnCut>,
  links: List<DrawnLink>,
) {
  recorded = drawn.recording()
  expect predicted(recorded, cuts, links) == edited_by_hand(recorded, cuts, links)
}

test "cuts and drops never make the screen later" (
  drawn: DrawnRecording,
  cuts: List<DrawnCut>,
  links: List<DrawnLink>,
) {
  recorded = drawn.recording()
  average = each(Average.all)
  before = recorded.summarize(average).screen_ready_at
  after = predicted(recorded, cuts, links.filter(link => link.is_in(recorded)))
    .summarize(average).screen_ready_at
  expect after.least <= before.least
    and after.typical <= before.typical
    and after.most <= before.most
}
