// Hosts that try to use up the built server's places, its memory and its log.
import net
import tasks

// `per_second` hosts connect and send `opening`, and never read. Only the newest `kept` stay.
pub data Flood { opening: Text, per_second: Int, kept: Int }

pub fn unfinished_ask(name_count: Int) -> Text { "ASK {"a ".repeat(name_count)}" }

// `count` hosts connect and send `opening`, up to `at_once` at a time. They never read or hang up,
// even if they're turned away, and stay until the result is dropped.
pub fn arrive(
  port: net.Port,
  count: Int,
  opening: Str,
  at_once: Int = tasks.unlimited,
) -> List<net.Conn> {
  tasks.map_index(count, max_tasks: at_once, _ => {
    host = net.connect("127.0.0.1", port)
    _ = tasks.limit_waits(10s, () => Net.write(host, opening))
    host
  })
}

// Floods the port for as long as `work` runs.
pub fn Flood.during<E>(self, port: net.Port, work: fn() fails E) fails E {
  tasks.cancel_when(work, () => {
    _ = tasks.map_index(@kept, number => {
      _ = tasks.sleep(1s * number / @per_second)
      while not tasks.is_canceled() { @visit(port) }
    })
  })
}

fn Flood.visit(self, port: net.Port) {
  tasks.limit_waits(1s * @kept / @per_second, () => {
    connected = Net.connect("127.0.0.1", port)
    if connected is :ok(socket) { _ = Net.write(socket, @opening) }
    _ = tasks.sleep(forever)
  })
}
