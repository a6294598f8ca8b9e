// Reads from and writes to a client on the hosts' address that hasn't signed in, within the memory
// that hosts may use.
import server/listener
import server/slots
import ./memory { Need }
import ./protocol

// A request of this size takes less memory than its connection does, even once it's parsed.
const short_request_size = 256

// When memory is short, a client that reads none of its reply for this long is dropped, since the
// reply takes room that other hosts are waiting for.
const hurried_write_timeout = 2s

// Fails with `:full` if there's no memory to read the line, or to parse it.
pub fn read_line(edit connection: listener.Connection) -> List<u8> {
  var size: Size = 0
  loop {
    fresh = connection.buffered()[size..]
    is_whole = fresh.has('\n')
    size += fresh.find_or_end('\n')
    if size > short_request_size {
      memory.wait_for_room(() => need_of(connection, is_whole)) catch e {
        Log.line("can't read a request: {e}")
        fail listener.EndReason.full
      }
    }

    if is_whole or size > protocol.max_line_size + "\r".size { break }
    connection.fill_buffer()
  }

  connection.read_line(protocol.max_line_size)
}

fn need_of(connection: listener.Connection, is_whole: Bool) -> Need {
  if is_whole or Net.peek(connection.socket) is :has_input {
    :arrived_request
  } else {
    :unfinished_request
  }
}

// Nothing can check memory while the library reads ahead, so only some clients at a time get that.
pub fn send(edit connection: listener.Connection, reply: Str) {
  if memory.is_short() { connection.write_timeout = hurried_write_timeout }

  readers = slots.Limit { name: "reading ahead", max_per_key: memory.max_large_users() }
  sent = slots.try_run(readers, "", () => {
    connection.send_while_reading(reply, max_buffered: protocol.max_line_size)
  })

  if sent is none { connection.send_while_reading(reply, max_buffered: 0) }
  connection.write_timeout = none
}
