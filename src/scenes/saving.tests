// The data folder, and what it keeps. races.tests has crashes in the middle of changes.
import server/scenarios { power_loss, run_command, send_sigterm, set_disk_fault, start }
import ../main { make_changes, send, sign_in, with_server }

with scenarios

test "confirmed changes survive a power failure and a shutdown" {
  with_server(() => {
    make_changes(["APPROVE a", "SUPERSEDE b a", "APPROVE b", "REVOKE b"])
    power_loss()
    start([])
    expect send("second", "ASK") == "OK 1\nINSTALL a fallback b"

    send_sigterm()
    start([])
    expect send("third", "ASK") == "OK 1\nINSTALL a fallback b"
    sign_in("third")
    expect send("third", "SUPERSEDE a b") == "ERR cycle"
    expect send("third", "APPROVE b") == "ERR revoked"
  })
}

test "on a full disk, a change is refused and hosts still get answers" {
  with_server(() => {
    make_changes(["APPROVE a"])
    set_disk_fault(:full)
    expect send("admin", "REVOKE a") == "ERR try_later"
    expect send("host", "ASK") == "OK 1\nINSTALL a newest"

    set_disk_fault(:ok)
    make_changes(["REVOKE a"])
    expect send("host", "ASK") == "OK 0"
  })
}

test "each data folder has a catalog of its own" {
  with_server(() => {
    make_changes(["APPROVE a"])
    start(["--listen", "127.0.0.1:8090", "--data", "other"])
    expect send("second", "ASK") == "OK 0"
    start(["--listen", "127.0.0.1:8090", "--data", "data"])
    expect send("third", "ASK") == "OK 1\nINSTALL a newest"
  })
}

test "with DATA_THERE=1, the server starts only on a folder that has its data" {
  with_server(() => {
    make_changes(["APPROVE a"])
    send_sigterm()
    ended = run_command("DATA_THERE=1 --listen 127.0.0.1:8090 --data empty")
    expect ended.exit_code == 2 and ended.stdout == "" and ended.stderr.contains("DATA_THERE")

    start(["DATA_THERE=1", "--listen", "127.0.0.1:8090", "--data", "data"])
    expect send("host", "ASK") == "OK 1\nINSTALL a newest"
  })
}
