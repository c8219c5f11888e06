// Reads what a service prints and sends, and picks out its announcement that it's ready.
import net
import tasks
import ./notify
import ./output { Output }

// How long to go on reading after an exit, for an announcement that was made just before it.
const read_after_exit = 100ms

// How a launched service says that it's ready. With `exit`, there's nothing to hear.
pub type Announcement = notify(socket: net.SocketId) | prints(marker: Text) | exit

pub type Listener { announcement: Announcement, output: Output }

pub fn Listener.new(announcement: Announcement, pipe: net.ConnId) -> Listener {
  Listener { announcement, output: Output(pipe) }
}

// Waits for the service to announce that it's ready. Returns false if the wait is cut short.
pub fn Listener.hears_announcement(edit self) -> Bool {
  match @announcement {
    :notify(socket) =>
      tasks.race(() => @output.read_until(none), () => notify.receive_ready(socket)).1
    :prints(marker) => @output.read_until(marker)
    :exit => @output.read_until(none)
  }
}

// Reads what has already arrived, without waiting. A wait whose time ran out may have left some.
pub fn Listener.finds_unread_announcement(edit self) -> Bool {
  match @announcement {
    :notify(socket) => notify.finds_unread_ready(socket)
    :prints(marker) => @output.finds_unread(marker)
    :exit => false
  }
}

pub fn Listener.hears_announcement_after_exit(edit self) -> Bool {
  tasks.limit_waits(read_after_exit, () => @hears_announcement()) or @finds_unread_announcement()
}

// Reads all that the service prints or sends, so that it never blocks, until the task is canceled.
pub fn Listener.drain(edit self) {
  while @hears_announcement() and tasks.yield_now() {}
}

pub fn Listener.last_words(self) -> Text { @output.last_words() }
