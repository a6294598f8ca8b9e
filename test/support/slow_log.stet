// Revokes a patch while hosts flood a server whose log is read at 100 KB a second.
import net
import tasks
import ./built { expect_reply }
import ./floods { Flood }

const asked: Text = `admin ann asked for the change revoke("bad")`

fn read_slowly(pipe: net.ConnId) -> Text {
  var log = List<u8>()
  while Net.read(pipe, edit log, 10_000) is :ok(bytes) { _ = tasks.sleep(10us * bytes) }
  log.utf8_lossy()
}

// The revocations come 5 s apart, and the first is 10 s into the flood.
pub fn check_revocations(memory: Setting, flood: Flood, count: Int) {
  server = floods.start_server("slow-log", memory, log: :pipe)
  pipe = Exec.stream(server.process, :error) else panic("the log isn't a pipe")
  (log, _) = tasks.all(
    () => read_slowly(pipe),
    () => {
      console = built.sign_in(server.consoles_port)
      expect_reply(console, "APPROVE bad", "OK")
      flood.during(server.hosts_port, () => {
        _ = tasks.sleep(5s)
        for _ in 0..count {
          _ = tasks.sleep(5s)
          expect_reply(console, "REVOKE bad", "OK")
        }
      })

      expect_reply(console, "SHOW bad", "OK revoked")
      _ = Exec.signal(server.process, :kill, false)
    },
  )
  if log.count(asked) != count { panic("a revocation has no author in the log") }
}
