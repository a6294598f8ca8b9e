// Making and removing supersedence records. offers.tests has more on what a chain offers.
import server/scenarios { checkpoint, close }
import ../main { expect_replies, make_changes, now_and_after_restarts, send, with_server }

with scenarios

test "an administrator can see what holds a patch back" {
  with_server(() => {
    expect send("admin", "SHOW a") == "ERR unknown_patch"
    make_changes(["APPROVE a", "SUPERSEDE b a", "SUPERSEDE c b", "REVOKE b"])
    expect_replies("admin", [
      ("SHOW a", "OK approved superseded c"),
      ("SHOW b", "OK revoked superseded c"),
      ("SHOW c", "OK pending"),
      ("REVOKE c", "OK"),
      ("SHOW a", "OK approved"),
    ])
  })
}

test "a record that would form a cycle is refused" {
  with_server(() => {
    make_changes(["SUPERSEDE b a", "SUPERSEDE c b", "SUPERSEDE c b", "APPROVE c"])
    expect_replies("admin", [
      ("SUPERSEDE a c", "ERR cycle"),
      ("SUPERSEDE b c", "ERR cycle"),
      ("SUPERSEDE c c", "ERR cycle"),
      ("SUPERSEDE x x", "ERR cycle"),
      ("REVOKE x", "ERR unknown_patch"),
    ])
    expect send("host", "ASK") == "OK 1\nINSTALL c newest"
  })
}

test "a backward record can be removed, and the right one made" {
  with_server(() => {
    make_changes(["APPROVE ssl-1", "APPROVE ssl-2", "SUPERSEDE ssl-1 ssl-2"])
    expect send("admin", "SUPERSEDE ssl-2 ssl-1") == "ERR cycle"
    make_changes(["UNSUPERSEDE ssl-1 ssl-2"])
    expect send("host", "ASK") == "OK 2\nINSTALL ssl-1 newest\nINSTALL ssl-2 newest"
    make_changes(["SUPERSEDE ssl-2 ssl-1"])
    expect send("host", "ASK") == "OK 1\nINSTALL ssl-2 newest"
  })
}

test "only a record that's there can be removed, and it stays removed after a restart" {
  with_server(() => {
    make_changes(["APPROVE a", "APPROVE b", "APPROVE c", "SUPERSEDE b a", "SUPERSEDE c b"])
    expect_replies("admin", [
      ("UNSUPERSEDE c a", "ERR no_such_record"),
      ("UNSUPERSEDE a b", "ERR no_such_record"),
      ("UNSUPERSEDE a a", "ERR no_such_record"),
      ("UNSUPERSEDE c x", "ERR unknown_patch"),
      ("UNSUPERSEDE x c", "ERR unknown_patch"),
      ("UNSUPERSEDE x x", "ERR unknown_patch"),
      ("UNSUPERSEDE c b", "OK"),
      ("UNSUPERSEDE c b", "ERR no_such_record"),
    ])
    now_and_after_restarts(() => {
      expect send("host", "ASK") == "OK 2\nINSTALL b newest\nINSTALL c newest"
      close("host")
    })
  })
}

test "removing a shortcut leaves what the other records imply" {
  with_server(() => {
    make_changes(["APPROVE a", "APPROVE b", "APPROVE c", "SUPERSEDE b a", "SUPERSEDE c b"])
    make_changes(["SUPERSEDE c a", "UNSUPERSEDE c a", "REVOKE b"])
    expect send("admin", "SHOW a") == "OK approved superseded c"
    expect send("host", "ASK c") == "OK 0"
    expect send("admin", "SUPERSEDE a c") == "ERR cycle"
  })
}

test "a patch that's taken out of a rollup is in a chain of its own" {
  with_server(() => {
    make_changes(["APPROVE a", "APPROVE b", "APPROVE r"])
    make_changes(["SUPERSEDE r a", "SUPERSEDE r b", "REVOKE r"])
    expect send("host", "ASK") == "OK 1\nINSTALL b fallback r"
    expect send("stranger", "UNSUPERSEDE r a") == "ERR not_admin"

    since = checkpoint()
    make_changes(["UNSUPERSEDE r a"])
    expect since.was_logged(`admin ann made the change unsupersede("r", "a")`)
    expect send("host", "ASK") == "OK 2\nINSTALL a newest\nINSTALL b fallback r"
    expect send("admin", "SHOW r") == "OK revoked"
  })
}
