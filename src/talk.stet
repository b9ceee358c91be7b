// Handles one connection. A write gets its reply only once it's on disk.
import error
import net
import server/auth_throttle
import server/config
import server/listener { Connection }
import server/rules
import server/store
import ./batches
import ./commands { Answer }
import ./protocol { Command, Query, Write }
import ./refusal { Refusal }
import ./reviews { Kept }
import ./rows { Line }
import ./turns
import ./state { database }

const max_auth_size = 1_024
const max_command_size = 128 << 10

pub const options: listener.Options = listener.Options {
  idle_timeout: 10m,
  request_read_timeout: 2m,
  read_timeout: 30s,
  files_per_connection: 0,
  memory_per_connection: 2 * max_command_size,
}

pub fn handle_connection(edit connection: Connection, tokens: config.Tokens) {
  // Every command runs as the account that this connection signed in to.
  claim before commands.answer(_, _, owner, _) { sign_in returned owner }
  claim before commands.write(_, owner, _) { sign_in returned owner }

  account = sign_in(edit connection, tokens) catch Refusal(refusal) {
    return send_refusal(edit connection, refusal)
  }

  turns.join_as(account)
  connection.send("OK\n")
  loop {
    connection.mark_idle()
    line = connection.read_line(max_command_size)
    reply = respond(edit connection, account, line) catch Refusal(refusal) {
      send_refusal(edit connection, refusal)

      // After a line that isn't a command, there's no telling what the next lines are meant as.
      if refusal.code is :syntax { return }
      continue
    }

    connection.send("{reply}\n")
  }
}

pub fn send_goodbye(socket: net.Conn, reason: listener.EndReason) {
  match reason {
    :full => _ = Net.write(socket, "ERR busy the server is full\n")
    :too_long => _ = Net.write(socket, "ERR syntax the line is too long\n")
    :draining | :idle | :stopped(_) | :closed | :aborted => {}
  }
}

fn send_refusal(edit connection: Connection, refusal: Refusal) {
  connection.send("ERR {refusal.code.name} {refusal.message}\n")
}

// Reads the first line, and returns the account that its token belongs to.
fn sign_in(edit connection: Connection, tokens: config.Tokens) -> Text {
  connection.mark_idle()
  line = connection.read_line(max_auth_size).utf8_lossy()
  token = line.strip_prefix("AUTH ")
    else fail Refusal { code: :auth, message: "begin with AUTH and a token" }
  match auth_throttle.verify_token_text(connection.socket, token.trim(), tokens) {
    :valid(account) => account
    :invalid => fail Refusal { code: :auth, message: "the token isn't valid" }
    :try_later => fail busy()
  }
}

fn respond(edit connection: Connection, account: Str, line: [u8]) -> Text {
  run(edit connection, account, protocol.parse(line)) catch error.Error(failure) {
    Log.line("the store failed: {failure}")
    if failure.had_no_effect() {
      fail Refusal { code: :failed, message: "nothing was changed, and the server's log says why" }
    }

    fail Refusal { code: :unsure, message: "the change may have been saved" }
  }
}

fn run(edit connection: Connection, account: Str, command: Command) -> Text {
  match command {
    :query(query) if query is :status(_) | :rows(_, _, _) | :summary(_, _) =>
      turns.run(edit connection, :review, _ => look_up(account, query))
    :query(query) => look_up(account, query)
    :write(write) => save(account, write)
    :send(batch, first, count) => turns.run(edit connection, :upload, sender => {
      save(account, :append(batch, first, read_rows(edit sender, count)))
    })
  }
}

fn look_up(account: Str, query: Query) -> Text {
  Answer { reply, new_review } = {
    kept = Kept.all()
    store.read_state(database.state(), state => commands.answer(state, kept, account, query))
  }

  if new_review is some(review) and config.has_memory_for_growth() { Kept.keep(review) }
  reply
}

fn save(account: Str, write: Write) -> Text {
  reply = database.change(rules.no_caller(), (state, tx) => {
    if write is :discard(_) { tx.allow_when_full() }
    commands.write(edit state, account, write)
  })

  // These put all of the account's reviews out of date. Such a review is never used, but dropping
  // them frees their memory, and stops those of discarded batches from piling up.
  if write is :commit(_, _) | :discard(_) { Kept.forget(account) }
  reply
}

// Reads all of a SEND's rows even if it has to refuse them, so that none is taken for a command.
// It never holds more than a batch may, however long a line is.
fn read_rows(edit connection: Connection, count: Size) -> List<Line> {
  // All that's read is kept, apart from the line endings.
  claim if succeeds {
    result.size == count
      and connection.consumed.size
        <= (old connection.consumed).size + result.sum(line => line.size()) + 2 * count
  }

  var lines = List<Line>(), room = batches.max_bytes
  while lines.size < count <= batches.max_rows {
    bytes = connection.read_line(room) catch :too_long { break }
    room -= bytes.size
    lines.push(Line.of(bytes))
  }

  if lines.size == count { return lines }
  for _ in lines.size..count { connection.skip_line() }
  fail batches.too_large()
}

fn busy() -> Refusal { Refusal { code: :busy, message: "try again later" } }
