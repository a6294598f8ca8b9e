// Revokes a patch while hosts flood a server whose log is read at 100 KB a second.
import net
import tasks
import ./built { any_port, Setup }
import ./clients { expect_reply, sign_in }
import ./floods { Flood }

const asked: Text = `admin ann asked for the change revoke("bad")`

fn read_slowly(pipe: net.ConnId) -> Text {
  var log = List<u8>()
  while Net.read(pipe, edit log, 10_000) is :ok(bytes) { _ = tasks.sleep(10us * bytes) }
  log.utf8_lossy()
}

// The revocations come 5 s apart, and the first is 10 s into the flood.
pub fn check_revocations(memory: Setting, flood: Flood, count: Int) {
  server = built.start(Setup { consoles_port: any_port, folder: "slow-log", log: :pipe, memory })
  (log, _) = tasks.all(
    () => read_slowly(server.log_pipe()),
    () => {
      console = sign_in(server.consoles_port)
      expect_reply(console, "APPROVE bad", "OK")
      flood.during(server.hosts_port, () => {
        _ = tasks.sleep(5s)
        for _ in 0..count {
          _ = tasks.sleep(5s)
          expect_reply(console, "REVOKE bad", "OK")
        }
      })

      expect_reply(console, "SHOW bad", "OK revoked")
      server.kill()
    },
  )
  if log.count(asked) != count { panic("a revocation has no author in the log") }
}
