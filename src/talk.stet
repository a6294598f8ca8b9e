// Handles one connection, from a host or an admin console.
import error
import net
import server/auth_throttle
import server/config
import server/listener
import server/state_machine
import ./admin { Admin }
import ./audit { AuditLog }
import ./catalog { Catalog, Refusal }
import ./engine { Command, Engine, Query }
import ./memory
import ./protocol { format_failure }
import ./strangers
import ./turns

const host_options: listener.Options = listener.Options {
  idle_timeout: 5m,
  request_read_timeout: 1m,
  shutdown_timeout: 4s,
  files_per_connection: 0,
  // The listener fits these into half of the limit. An idle connection really takes a fifth of
  // this, so they can't have more than a tenth.
  memory_per_connection: 128 << 10,
}

// For the consoles' own address. The library takes these places out of the hosts' share, and may
// let one Internet address have only half of them. A console isn't held back or turned away because
// hosts are keeping the core busy.
const console_options: listener.Options = listener.Options {
  ..host_options,
  max_connections: 64,
  queues_new_callers: false,
  accept_queue_timeout: forever,
}

// Whom an address is meant for.
pub type Audience = hosts | consoles

pub fn Audience.options(self) -> listener.Options {
  match self {
    :hosts => host_options
    :consoles => console_options
  }
}

pub fn handle_connection(
  edit connection: listener.Connection,
  audience: Audience,
  tokens: config.Tokens,
) {
  var signed_in: Admin? = none
  loop {
    invariant signed_in is none or auth_throttle.verify_token_text returned :valid(_)

    connection.mark_idle()  // A shutdown doesn't wait for a connection that is between requests.
    is_stranger = audience is :hosts and signed_in is none
    line = if is_stranger {
      strangers.read_line(edit connection)
    } else {
      connection.read_line(protocol.max_line_size)
    }

    // A bad line closes the connection, since the client may be speaking some other protocol.
    request = protocol.parse(line) catch e {
      return reply(edit connection, is_stranger, format_failure(e))
    }

    match take request {
      :sign_in(token) => {
        signed_in = admin.sign_in(connection.socket, token, tokens) catch e {
          return reply(edit connection, is_stranger, format_failure(e))
        }

        reply(edit connection, is_stranger, protocol.ok)
      }
      :query(query) => {
        if needs_admin(query) and signed_in is none {
          return reply(edit connection, is_stranger, format_failure(:not_admin))
        }

        reply(edit connection, is_stranger, answer(query))
      }
      :command(command) => {
        author =
          signed_in else return reply(edit connection, is_stranger, format_failure(:not_admin))
        reply(edit connection, is_stranger, change(author, command))
      }
    }
  }
}

// Sends at once, and keeps reading meanwhile, since a client may send a whole batch before it
// reads. The limit lets a client buffer no more than it can with one long line.
fn reply(edit connection: listener.Connection, is_stranger: Bool, text: Str) {
  if is_stranger { return strangers.reply(edit connection, text) }
  connection.send_while_reading(text, max_buffered: protocol.max_line_size)
}

table needs_admin(query: Query) -> Bool {
  :ask(_, _)          => false
  :show(_) or :trials => true
}

fn answer(take query: Query) -> Text {
  answer_in_turn(query) catch e {
    Log.line("can't answer a request: {e}")
    format_failure(:try_later)
  }
}

// An ASK or ASKAS waits outside the engine, so a change can pass it. Its turn lasts until the reply
// has been put into words, which is when it takes the most memory.
fn answer_in_turn(take query: Query) -> Text {
  if needs_admin(query) { return protocol.format(state_machine.look_up(Engine, query)) }
  turns.with_turn(() => {
    memory.wait_for_room(() => :answer)
    protocol.format(state_machine.look_up(Engine, query))
  })
}

fn change(author: Admin, command: Command) -> Text {
  // It says OK just when the engine has accepted this command, which it does once that's on disk.
  claim before state_machine.execute<Catalog, Command>(_, sent) { sent == command }
  claim state_machine.execute.calls.size == if audit.log_request returned true { 1 } else { 0 }
  claim (result == "OK\n") == (state_machine.execute returned _)

  // A kill can come at any time after the save, so the author is logged before it.
  claim before state_machine.execute { audit.log_request(author, command) returned true }

  if not audit.log_request(author, command) { return format_failure(:try_later) }
  state_machine.execute(Engine, command) catch e {
    match e {
      Refusal(refusal) => return protocol.format_refusal(refusal)
      error.Error(failure) => {
        AuditLog.line(
          "can't save admin {author.name}'s change {audit.describe(command)}: {failure}"
        )
        return format_failure(if failure.had_no_effect() { :try_later } else { :maybe_saved })
      }
    }
  }

  AuditLog.line("admin {author.name} made the change {audit.describe(command)}")
  protocol.ok
}

// The listener calls this whenever a connection ends, unless handle_connection returned normally.
pub fn send_goodbye(socket: net.Conn, reason: listener.EndReason) {
  match reason {
    :full => _ = Net.write(socket, format_failure(:try_later))
    :too_long => _ = Net.write(socket, format_failure(:too_long))
    // A client between requests would take a line for part of its last reply.
    :idle | :draining | :stopped(_) | :closed | :aborted => {}
  }
}
