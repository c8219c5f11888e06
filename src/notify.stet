// Receives the READY=1 message of systemd's protocol, as sd_notify sends it.
import net
import sockets

const max_message_bytes = 65536

// This is many times what a socket holds, so only a flood that's still going reaches it.
const max_unread_messages = 4096

// Each launch has a socket of its own, so any process of the service can send the message, and one
// that's left over from an earlier start can't.
pub type NotifySocket { pub readonly socket: net.Socket, pub readonly address: Text }

// The address is an abstract one. That leaves no file behind, and a service that has changed its
// user can still reach it.
pub fn NotifySocket.open() -> NotifySocket {
  address = "@whylate-{Random.below(1 << 62).hex(16)}"
  socket = match Datagrams.open(:local) {
    :ok(opened) => opened
    :failed(cause) => fail cause
  }

  if Datagrams.bind(socket, net.any_named_socket(address), 0) is :failed(cause) { fail cause }
  NotifySocket { socket, address }
}

// Returns true at the next READY=1, or false if the wait is cut short.
pub fn receive_ready(socket: net.Socket) -> Bool {
  loop {
    var message = List<u8>()
    match Datagrams.receive_local(socket, edit message, max_message_bytes) {
      :ok(_) => if says_ready(message) { return true }
      :timed_out | :canceled => return false
      :failed(_) | :malformed => panic("a bound Unix datagram socket can always receive")
    }
  }
}

// Like `receive_ready`, for the messages that have already arrived.
pub fn finds_unread_ready(socket: net.Socket) -> Bool {
  for _ in 0..max_unread_messages {
    var message = List<u8>()
    if Udp.receive_now(socket, edit message, max_message_bytes) is not :ok(_, _) { break }
    if says_ready(message) { return true }
  }

  false
}

fn says_ready(message: [u8]) -> Bool { message.split('\n').any(line => line == "READY=1") }
