// Handles one connection: it passes each line to the hall, and sends what's in the client's outbox.
import net
import rate_limit { Bucket, BucketLimit }
import tasks
import server/listener
import ./command
import ./hall
import ./help
import ./mail { ClientId }

const max_line_size = 1024

// Faster than anyone types, but too slow for one connection to keep the server busy.
const pace = BucketLimit { n: 5, per: 1s, burst: 50 }

pub const options: listener.Options = listener.Options {
  max_connections: hall.max_clients,
  idle_timeout: 1h,  // It can take a while to gather a crew, or for a turn to come around.
  read_timeout: 2m,
  shutdown_timeout: 4s,
  files_per_connection: 0,
  memory_per_connection: 160 << 10,  // a full outbox, and another that's being sent
  limits: tasks.Limits { cpu: :per_slice(10s), memory: 4 << 20 },
}

// However the connection ends, even in a panic, its Guest is dropped, and that runs the cleanup.
unique type Guest { client: ClientId } cleanup disconnect(client)

fn disconnect(client: ClientId) {
  hall.change((state, mail) => state.disconnect(edit mail, client))
}

fn tell(client: ClientId, text: Str) { hall.change((_, mail) => mail.tell(client, text)) }

pub fn handle_connection(edit connection: listener.Connection) {
  // Whatever a line holds, it counts against the pace before the next is read.
  claim before listener.Connection.read_line_or {
    after listener.Connection.read_line_or returned some(_) { keep_pace returned _ }
  }

  guest = Guest { client: hall.connect() }
  client = guest.client
  tell(client, help.welcome)
  var allowance = Bucket.full(pace, Clock.monotonic())
  loop {
    outbox = hall.take_outbox(client)
    connection.send(outbox.text)
    if outbox.is_last { return }

    connection.mark_idle()  // A shutdown doesn't wait for a connection that is between commands.
    line = connection.read_line_or(
      max_line_size,
      hall.doorbell(client),
      () => hall.has_mail(client),
    ) else continue
    keep_pace(edit connection, edit allowance)
    if line.trim().is_empty() { continue }

    obey(client, line) catch refusal {
      // People make typos, so only a wrong key ends the connection.
      if refusal is :wrong_key { return connection.send("Goodbye: {refusal.message}.\n") }
      tell(client, "No: {refusal.message}.")
    }
  }
}

fn keep_pace(edit connection: listener.Connection, edit allowance: Bucket) {
  while allowance.try_take(pace, Clock.monotonic()) is :wait(delay) {
    if listener.is_draining() { fail listener.EndReason.draining }
    connection.flush()
    if tasks.sleep(delay) is not :woke { fail listener.EndReason.aborted }
  }
}

fn obey(client: ClientId, line: [u8]) {
  request = command.parse(line)
  hall.change((state, mail) => state.run(edit mail, client, request))
}

// The listener calls this whenever a connection ends, unless handle_connection returned normally.
pub fn send_goodbye(socket: net.Conn, reason: listener.EndReason) {
  why = match reason {
    :full => "the server is full"
    :draining => "the server is shutting down"
    :idle => "you've been quiet for too long"
    :too_long => "that line is too long"
    :stopped(_) | :closed | :aborted => return
  }

  _ = Net.write(socket, "Goodbye: {why}.\n")
}
