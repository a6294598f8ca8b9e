// The limits on a connection, which depend on its address and on whether it has signed in.
import server/listener
import ./protocol
import ./strangers

const host_options: listener.Options = listener.Options {
  idle_timeout: 5m,
  request_read_timeout: 1m,
  shutdown_timeout: 4s,
  files_per_connection: 0,
  // The listener fits these into half of the limit. An idle connection really takes a fifth of
  // this, so they can't have more than a tenth.
  memory_per_connection: 128 << 10,
}

// For the consoles' own address. The library takes these places out of the hosts' share, and may
// let one Internet address have only half of them. A console isn't held back or turned away because
// hosts are keeping the core busy.
const console_options: listener.Options = listener.Options {
  ..host_options,
  max_connections: 64,
  queues_new_callers: false,
  accept_queue_timeout: forever,
}

// Whom an address is meant for.
pub type Audience = hosts | consoles

pub fn Audience.options(self) -> listener.Options {
  match self {
    :hosts => host_options
    :consoles => console_options
  }
}

// A stranger is on the hosts' address and hasn't signed in. Only strangers are kept to the hosts'
// share of memory.
pub type Client = stranger | console

pub fn Audience.client(self, is_signed_in: Bool) -> Client {
  if self is :hosts and not is_signed_in { :stranger } else { :console }
}

pub fn Client.read_line(self, edit connection: listener.Connection) -> List<u8> {
  match self {
    :stranger => strangers.read_line(edit connection)
    :console => connection.read_line(protocol.max_line_size)
  }
}

// Sends at once, and keeps reading meanwhile, since a client may send a whole batch before it
// reads. The limit lets a client buffer no more than it can with one long line.
pub fn Client.send(self, edit connection: listener.Connection, reply: Str) {
  match self {
    :stranger => strangers.send(edit connection, reply)
    :console => connection.send_while_reading(reply, max_buffered: protocol.max_line_size)
  }
}
