// Handles one connection. A write gets its reply only once it's on disk.
import error
import net
import server/auth_throttle
import server/config
import server/listener { Connection }
import server/rules
import ./protocol { Command }
import ./refusal { Refusal }
import ./state { database }

const max_auth_size = 1_024
const max_command_size = 128 << 10

pub const options: listener.Options = listener.Options {
  idle_timeout: 10m,
  request_read_timeout: 2m,
  read_timeout: 30s,
  files_per_connection: 0,
  memory_per_connection: 2 * max_command_size,
}

pub fn handle_connection(edit connection: Connection, tokens: config.Tokens) {
  account = sign_in(edit connection, tokens) catch Refusal(refusal) {
    return send_refusal(edit connection, refusal)
  }

  connection.send("OK\n")
  loop {
    connection.mark_idle()
    line = connection.read_line(max_command_size)
    reply = respond(account, line) catch Refusal(refusal) {
      send_refusal(edit connection, refusal)

      // After a line that isn't a command, there's no telling what the next lines are meant as.
      if refusal.code is :syntax { return }
      continue
    }

    connection.send("{reply}\n")
  }
}

pub fn send_goodbye(socket: net.Conn, reason: listener.EndReason) {
  match reason {
    :full => _ = Net.write(socket, "ERR busy the server is full\n")
    :too_long => _ = Net.write(socket, "ERR syntax the line is too long\n")
    :draining | :idle | :stopped(_) | :closed | :aborted => {}
  }
}

fn send_refusal(edit connection: Connection, refusal: Refusal) {
  connection.send("ERR {refusal.code.name} {refusal.message}\n")
}

// Reads the first line, and returns the account that its token belongs to.
fn sign_in(edit connection: Connection, tokens: config.Tokens) -> Text {
  connection.mark_idle()
  line = connection.read_line(max_auth_size).utf8_lossy()
  token = line.strip_prefix("AUTH ")
    else fail Refusal { code: :auth, message: "begin with AUTH and a token" }
  match auth_throttle.verify_token_text(connection.socket, token.trim(), tokens) {
    :valid(account) => account
    :invalid => fail Refusal { code: :auth, message: "the token isn't valid" }
    :try_later => fail Refusal { code: :busy, message: "try again later" }
  }
}

fn respond(account: Str, line: [u8]) -> Text {
  run(account, protocol.parse(line)) catch error.Error(failure) {
    Log.line("the store failed: {failure}")
    if failure.had_no_effect() { fail Refusal { code: :busy, message: "try again later" } }
    fail Refusal { code: :unsure, message: "the change may have been saved" }
  }
}

fn run(account: Str, command: Command) -> Text {
  match command {
    :define(tables) => {
      database.change(rules.no_caller(), (state, _) => state.define(account, tables))
      "OK"
    }
  }
}
