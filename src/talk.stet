// Handles one connection: it reads each line, runs it, and sends what's in the client's outbox.
import net
import shared_state
import tasks
import server/listener
import ./help
import ./news
import ./protocol
import ./seat { ClientId }
import ./state { Shared }

const max_line_size = 256
const max_typos_in_a_row = 10  // After this many, the client must be speaking another protocol.
const idle_time_unseated = 5m
const min_idle_time_seated = 30m

pub const options: listener.Options = listener.Options {
  shutdown_timeout: 4s,
  files_per_connection: 0,
  memory_per_connection: 96 << 10,
  limits: tasks.Limits { cpu: :per_slice(10s), memory: 2 << 20 },
}

// However the connection ends, even in a panic, its Guest is dropped, and that runs the cleanup.
unique type Guest { client: ClientId } cleanup disconnect(client)

fn disconnect(client: ClientId) {
  shared_state.change(Shared, (shared, tx) => shared.disconnect(edit tx, client))
}

pub fn handle_connection(edit connection: listener.Connection, patience: Duration) {
  guest = Guest { client: shared_state.change(Shared, (shared, _) => shared.connect()) }
  connection.send(help.welcome)
  var typos = 0
  loop {
    outbox = shared_state.change(Shared, (shared, _) => shared.take_outbox(guest.client))
    connection.send(outbox.text)
    if outbox.is_last { return }

    limit = silence_limit(guest.client, patience)
    input = read_line_or_wake(edit connection, guest.client, limit) catch :idle {
      handle_silence(edit connection, guest.client, limit)
      continue
    }

    line = input else continue
    if line.trim().is_empty() { continue }
    command = protocol.parse(line) catch typo {
      typos += 1
      if typos == max_typos_in_a_row { return connection.send("! Too many mistakes. Goodbye.\n") }
      connection.send("! {typo.hint}\n")
      continue
    }

    typos = 0
    shared_state.change(
      Shared,
      (shared, tx) => shared.run(edit tx, guest.client, command),
    ) catch refusal {
      connection.send("! {refusal.message}\n")
      if refusal is :wrong_key { return }
    }
  }
}

fn silence_limit(client: ClientId, patience: Duration) -> Duration {
  is_seated = shared_state.read(Shared, shared => shared.is_seated(client))
  if is_seated { idle_time_seated(patience) } else { idle_time_unseated }
}

// A keeper who has signaled may have to wait out the other signals and the move, so this has to be
// well over twice the patience.
fn idle_time_seated(patience: Duration) -> Duration {
  claim result >= patience

  max(min_idle_time_seated, patience * 4)
}

// Returns none as soon as there's something to send. Fails with :idle once the client has sent
// nothing for `limit`.
fn read_line_or_wake(
  edit connection: listener.Connection,
  client: ClientId,
  limit: Duration,
) -> List<u8>? {
  connection.idle_timeout = limit
  connection.mark_idle()
  connection.read_line_or(max_line_size, state.output_key(client), () => has_output(client))
}

// The listener only counts silence from the last input, but a game may have counted it afresh.
fn handle_silence(edit connection: listener.Connection, client: ClientId, limit: Duration) {
  match shared_state.change(Shared, (shared, tx) => shared.judge_silence(edit tx, client, limit)) {
    :cut_off => {}  // The goodbye is in the outbox.
    :time_left(left) => {
      // If nothing arrives, the next read fails at once, and the game is asked again.
      connection.idle_timeout = forever
      _ = connection.wait_for_more_input_or(
        state.output_key(client),
        left,
        () => has_output(client),
      )
    }
  }
}

fn has_output(client: ClientId) -> Bool {
  shared_state.read(Shared, shared => shared.has_output(client))
}

// The listener calls this whenever a connection ends, unless handle_connection returned normally.
pub fn send_goodbye(socket: net.Conn, reason: listener.EndReason) {
  goodbye = match reason {
    :full => "The server is full. Try again later.\n"
    :draining => "The server is shutting down. Goodbye.\n"
    // A full server has evicted a client that sent nothing.
    :idle => "{news.plain_quiet_goodbye}\n"
    :too_long => "! That line is too long. Goodbye.\n"
    :stopped(_) | :closed | :aborted => return
  }

  _ = Net.write(socket, goodbye)
}
