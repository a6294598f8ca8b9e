// Handles one connection, from a host or an admin console.
import error
import net
import server/auth_throttle
import server/config
import server/listener
import server/state_machine
import ./admin { Admin }
import ./audience { Audience }
import ./audit { AuditLog }
import ./catalog { Catalog, Refusal }
import ./engine { Command, Engine, Query }
import ./memory
import ./protocol { Failure, format_failure }
import ./turns

pub fn handle_connection(
  edit connection: listener.Connection,
  audience: Audience,
  tokens: config.Tokens,
) {
  var signed_in: Admin? = none
  loop {
    invariant signed_in is none or auth_throttle.verify_token_text returned :valid(_)

    connection.mark_idle()  // A shutdown doesn't wait for a connection that is between requests.
    client = audience.client(is_signed_in: signed_in is not none)
    line = client.read_line(edit connection)
    reply = respond(line, edit signed_in, connection.socket, tokens) catch failure {
      return client.send(edit connection, format_failure(failure))
    }

    client.send(edit connection, reply)
  }
}

// Returns the reply to a line, or fails if the connection has to be closed. After a bad line it
// does, since the client may be speaking some other protocol.
fn respond(line: [u8], edit signed_in: Admin?, socket: net.Conn, tokens: config.Tokens) -> Text
    fails Failure {
  request = protocol.parse(line)
  match take request {
    :sign_in(token) => {
      signed_in = admin.sign_in(socket, token, tokens)
      protocol.ok
    }
    :query(query) => {
      if needs_admin(query) and signed_in is none { fail Failure.not_admin }
      answer(query)
    }
    :command(command) => change(signed_in else fail Failure.not_admin, command)
  }
}

table needs_admin(query: Query) -> Bool {
  :ask(_, _)          => false
  :show(_) or :trials => true
}

fn answer(take query: Query) -> Text {
  answer_in_turn(query) catch e {
    Log.line("can't answer a request: {e}")
    format_failure(:try_later)
  }
}

// Hosts' questions wait outside the engine, so a change or a console's question can pass them.
table waits_for_turn(query: Query) -> Bool {
  :ask(_, _)          => true
  :show(_) or :trials => false
}

// A turn lasts until the reply has been put into words, which is when it takes the most memory.
fn answer_in_turn(take query: Query) -> Text {
  if not waits_for_turn(query) { return protocol.format(state_machine.look_up(Engine, query)) }
  turns.with_turn(() => {
    memory.wait_for_room(() => :answer)
    protocol.format(state_machine.look_up(Engine, query))
  })
}

fn change(author: Admin, command: Command) -> Text {
  // It says OK just when the engine has accepted this command, which it does once that's on disk.
  claim before state_machine.execute<Catalog, Command>(_, sent) { sent == command }
  claim state_machine.execute.calls.size == if audit.log_request returned true { 1 } else { 0 }
  claim (result == "OK\n") == (state_machine.execute returned _)

  // A kill can come at any time after the save, so the author is logged before it.
  claim before state_machine.execute { audit.log_request(author, command) returned true }

  if not audit.log_request(author, command) { return format_failure(:try_later) }
  state_machine.execute(Engine, command) catch e {
    match e {
      Refusal(refusal) => return protocol.format_refusal(refusal)
      error.Error(failure) => {
        AuditLog.line(
          "can't save admin {author.name}'s change {audit.describe(command)}: {failure}"
        )
        return format_failure(if failure.had_no_effect() { :try_later } else { :maybe_saved })
      }
    }
  }

  AuditLog.line("admin {author.name} made the change {audit.describe(command)}")
  protocol.ok
}

// The listener calls this whenever a connection ends, unless handle_connection returned normally.
pub fn send_goodbye(socket: net.Conn, reason: listener.EndReason) {
  match reason {
    :full => _ = Net.write(socket, format_failure(:try_later))
    :too_long => _ = Net.write(socket, format_failure(:too_long))
    // A client between requests would take a line for part of its last reply.
    :idle | :draining | :stopped(_) | :closed | :aborted => {}
  }
}
