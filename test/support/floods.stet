// Hosts that try to use up the built server's memory and its log.
import exec
import net
import tasks
import ./built { Server }

// `per_second` hosts connect and send `opening`, and never read. Only the newest `kept` stay.
pub data Flood { opening: Text, per_second: Int, kept: Int }

pub fn unfinished_ask(name_count: Int) -> Text { "ASK {"a ".repeat(name_count)}" }

// `memory` is the server's STET_MEMORY.
pub fn with_memory(memory: Setting, log: exec.Stdio) -> exec.Start {
  exec.Start { error: log, settings: [exec.EnvVar { name: "STET_MEMORY", value: memory }] }
}

pub fn start_server(folder: Text, memory: Setting, log: exec.Stdio = :discard) -> Server {
  built.start_on_both_addresses(folder, with_memory(memory, log))
}

// Floods the port for as long as `work` runs.
pub fn Flood.during<E>(self, port: net.Port, work: fn() fails E) fails E {
  tasks.cancel_when(work, () => {
    _ = tasks.map_index(@kept, number => {
      _ = tasks.sleep(1s * number / @per_second)
      while not tasks.is_canceled() { @visit(port) }
    })
  })
}

fn Flood.visit(self, port: net.Port) {
  tasks.limit_waits(1s * @kept / @per_second, () => {
    connected = Net.connect("127.0.0.1", port)
    if connected is :ok(socket) { _ = Net.write(socket, @opening) }
    _ = tasks.sleep(forever)
  })
}
