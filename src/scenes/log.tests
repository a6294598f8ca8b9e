// What the log says of each change. test/authors.stet has logs that stall or fail.
import tasks
import server/scenarios { checkpoint, kill, set_disk_fault, start, write_bytes, write_bytes_until }
import ../main { bo_token, make_changes, send, sign_in, token, with_server }

with scenarios

test "the log says who made a change" {
  with_server(() => {
    since = checkpoint()
    make_changes(["APPROVE a"])
    expect since.log_lines()
      == [`admin ann asked for the change approve("a")`, `admin ann made the change approve("a")`]
  })
}

test "two administrators share the catalog, and each change is logged under its own author" {
  with_server(() => {
    expect send("second", "AUTH {bo_token}") == "OK"
    since = checkpoint()
    expect send("admin", "APPROVE a") == "OK"
    expect send("second", "REVOKE a") == "OK"
    expect send("admin", "APPROVE a") == "ERR revoked"

    expect send("admin", "AUTH {bo_token}") == "OK"
    expect send("admin", "REINSTATE a") == "OK"
    expect since.log_lines() == [
      `admin ann asked for the change approve("a")`,
      `admin ann made the change approve("a")`,
      `admin bo asked for the change revoke("a")`,
      `admin bo made the change revoke("a")`,
      `admin ann asked for the change approve("a")`,
      `admin bo asked for the change reinstate("a")`,
      `admin bo made the change reinstate("a")`,
    ]
  })
}

test "the log has the whole of the longest TRIAL" {
  olders = List.filled_by(100, number => number.zero_pad(128))
  change = `trial("b", "canary", ["` + olders.join(`", "`) + `"])`
  with_server(() => {
    for older in olders { make_changes(["APPROVE {older}"]) }
    since = checkpoint()
    make_changes(["TRIAL b canary {olders.join(" ")}"])
    expect since.log_lines()
      == ["admin ann asked for the change {change}", "admin ann made the change {change}"]
  })
}

test "every line about a change is logged, however many come at once" {
  with_server(() => {
    since = checkpoint()
    _ = write_bytes("admin", "APPROVE a\n".repeat(100), 10s)
    expect since.log_lines().size == 200
  })
}

// ## When a save fails

test "a change that survives a kill in the middle of its save is logged with its author" {
  with_server(() => {
    since = checkpoint()
    set_disk_fault(:slow(2s))
    expect write_bytes("admin", "APPROVE a\n", 1s).bytes().is_empty()
    kill()

    set_disk_fault(:ok)
    start([])
    expect send("host", "ASK") == "OK 1\nINSTALL a newest"
    expect since.log_lines()
      .any(line => line.contains("admin ann") and line.contains(`approve("a")`))
    expect not since.was_logged("made the change")
  })
}

test "a change whose sync fails isn't confirmed, and the log still says who asked for it" {
  with_server(() => {
    since = checkpoint()
    set_disk_fault(:error)
    expect write_bytes("admin", "APPROVE a\n", 2m).bytes().utf8_lossy() == "ERR maybe_saved\n"
    expect since.was_logged(`can't save admin ann's change approve("a")`)

    // The change did reach the disk, though the log never says that it was made.
    set_disk_fault(:ok)
    start([])
    expect send("host", "ASK") == "OK 1\nINSTALL a newest"
  })
}

// A change, how the log writes it, and what a SHOW of `patch` gets just when it has been made.
table Attempt | request: Str      | as_logged: Str             | patch: Str | if_made: Str {
  approve     | "APPROVE a"       | `approve("a")`             | "a"        | "OK approved"
  revoke      | "REVOKE b"        | `revoke("b")`              | "b"        | "OK revoked"
  reinstate   | "REINSTATE c"     | `reinstate("c")`           | "c"        | "OK approved"
  supersede   | "SUPERSEDE e d"   | `supersede("e", "d")`      | "d"        | "OK pending superseded e"
  unsupersede | "UNSUPERSEDE g f" | `unsupersede("g", "f")`    | "f"        | "OK pending"
  trial       | "TRIAL h web f"   | `trial("h", "web", ["f"])` | "h"        | "OK trial"
  end_trial   | "ENDTRIAL i"      | `end_trial("i")`           | "i"        | "OK pending"
  release     | "RELEASE j"       | `release("j")`             | "j"        | "OK approved"
  forget      | "FORGET k"        | `forget("k")`              | "k"        | "ERR unknown_patch"
}

const administrators: List<(Str, Str)> = [("ann", token), ("bo", bo_token)]

fn administrator_for(attempt: Attempt) -> (Str, Str) { administrators[Int(attempt) % 2] }

test "whatever fails, the log names the author of each change that's there, and says made of no other" {
  set_time_limit(120s)
  with_server(() => {
    make_changes(["APPROVE b", "APPROVE c", "REVOKE c", "SUPERSEDE g f"])
    make_changes(["TRIAL i web", "TRIAL j web", "APPROVE k"])
    since = checkpoint()
    _ = simulate(() => tasks.map(Attempt.all, attempt => tasks.uncanceled(forever, () => {
      lines = "AUTH {administrator_for(attempt).1}\n{attempt.request}\n"
      write_bytes_until(attempt.name, lines, 10s, so_far => so_far.bytes().size > "OK\n".size)
    })))

    kill()
    start([])
    sign_in("afterward")
    for attempt in Attempt.all {
      lines = since.log_lines().filter(line => line.contains(attempt.as_logged))
      expect lines.all(line => line.contains("admin {administrator_for(attempt).0}"))
      if send("afterward", "SHOW {attempt.patch}") == attempt.if_made {
        expect not lines.is_empty()
      } else {
        expect not lines.any(line => line.contains("made"))
      }
    }
  })
}
