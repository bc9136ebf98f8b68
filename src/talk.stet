// Handles one connection. A write gets its reply only once it's on disk, and a read sees only
// what's on disk.
import error
import net
import tasks
import time
import server/config { Tokens }
import server/listener
import server/marks
import server/rules
import server/saved_state
import server/store
import ./access { Role }
import ./funnels { Funnel }
import ./history { History }
import ./names { FunnelName, Visitor }
import ./protocol { BadEvent, BatchSize }
import ./rejection { Rejection }
import ./replies
import ./state { State, database }
import ./visits { Event }

const max_line_size = 4_096

// How long a read may go on once its reader has closed the connection, or just its sending side.
const time_after_close = 5s

// These reads can need more than a connection's share, so they wait until there's memory to spare.
const memory_per_listed_funnel = 8 << 10  // a line of 2 KB, which is copied on its way out
const memory_per_report = 4 << 20         // its delays and bands, with room for their lists to grow

pub const options: listener.Options = listener.Options {
  request_read_timeout: 60s,
  shutdown_timeout: 4s,
  memory_per_connection: 256 << 10,  // a full batch
  queues_new_callers: false,  // An app would wait in that line for the whole of a long report.
  evict_when_full: :any_idle,  // Otherwise anyone could keep every place by saying next to nothing.
}

pub fn handle_connection(edit connection: listener.Connection, tokens: Tokens) {
  // A connection has no role but the one that its own token gave it.
  claim before respond(_, as_role, _) { as_role is :app or access.sign_in returned as_role }
  claim never uses saved_state.Store except [respond]

  var role = Role.app
  loop {
    connection.mark_idle()  // A shutdown doesn't wait for a connection that is between requests.
    answer_request(edit connection, edit role, tokens) catch HungUp(_) { return }
  }
}

fn answer_request(edit connection: listener.Connection, edit role: Role, tokens: Tokens) {
  reply = respond(edit connection, edit role, tokens) catch e {
    match e {
      Rejection(reason) => return refuse(edit connection, reason)
      BadEvent(bad) => return refuse(edit connection, bad.reason, " event={bad.number}")
      error.Error(failure) => {
        Log.line("can't use the store: {failure}")
        return refuse(edit connection, :down)
      }
      listener.EndReason(reason) => fail reason
      HungUp(ended) => fail ended
    }
  }

  connection.send("{reply}\n")
}

// The server has sent its last reply on this connection.
type HungUp {}

// Tells the client why. If that reason closes the connection, it then hangs up and fails.
fn refuse(edit connection: listener.Connection, reason: Rejection, detail: Str = "") {
  connection.send(reason.reply(detail))
  if not reason.closes_connection { return }

  connection.flush()
  Net.shutdown(connection.socket)
  fail HungUp {}
}

// Reads a request and carries it out.
fn respond(edit connection: listener.Connection, edit role: Role, tokens: Tokens) -> Text {
  // **Access.** Only the team defines a funnel, makes a day final or excludes a visitor, and only a
  // token changes the role.
  claim before define(_, _) { old role is :team }
  claim before finalize(_) { old role is :team }
  claim before exclude(_) { old role is :team }
  claim before History.finalize(_, _, _) { old role is :team }
  claim before History.exclude(_, _) { old role is :team }
  claim before State.define(_, _, _) { old role is :team }
  claim role == old role
    or any access.sign_in(_, _, known) returned given { identical(known, tokens) and given == role }

  // **Writes.** It records, defines, makes final or excludes only what this request asked for.
  claim before History.record_batch(_, events) { read_batch returned events }
  claim before State.define(_, name, funnel) {
    protocol.parse_request returned :define(name, funnel)
  }

  claim before History.finalize(_, day, _) { protocol.parse_request returned :finalize(day) }
  claim before History.exclude(_, visitor) { protocol.parse_request returned :exclude(visitor) }

  // **Reading.** Nothing is read for a connection that hasn't signed in, even to word a refusal.
  claim if old role is :app { saved_state.Database<State>.state never called }
  claim never uses saved_state.Store except [
    saved_state.Database.state,
    record,
    define,
    finalize,
    exclude,
  ]

  // Every read of the disk stops if its reader leaves.
  claim never uses store.read_state except [read_for]

  request = protocol.parse_request(connection.read_line(max_line_size))
  if not access.may_send(role, request) { fail Rejection.denied }

  match request {
    :events(count) => record(read_batch(edit connection, count))
    :sign_in(token) => {
      role = access.sign_in(connection.socket, token, tokens)
      connection.evict_when_full = :unused  // It now keeps its place while it's idle.
      "OK {role.name}"
    }
    :define(name, funnel) => define(name, funnel)
    :finalize(day) => finalize(day)
    :exclude(visitor) => exclude(visitor)
    :list_funnels => {
      connection.reserve_memory(database.state().funnels.size() * memory_per_listed_funnel)
      replies.funnels(database.state())
    }
    :report(name, period) => {
      connection.reserve_memory(memory_per_report)
      read_for(edit connection, state => replies.report(state, name, period))
    }
    :follow(name, period, days) => {
      connection.reserve_memory(memory_per_report)
      read_for(edit connection, state => replies.follow(state, name, period, days))
    }
    :late(name, period) => read_for(edit connection, state => replies.late(state, name, period))
  }
}

// Words a reply from the saved data.
type Reading = pure fn(State) -> Text fails Rejection allowing marks.Rows

// Makes a read, unless its reader leaves too long before it's ready.
fn read_for(edit connection: listener.Connection, read: Reading) -> Text {
  // Earlier replies mustn't wait for this one. Sending them also finds a reader who has hung up
  // behind many short reads.
  connection.flush()
  (_, reply) = tasks.all(
    () => watch_reader(edit connection),
    () => {
      figures = read_one_moment(read)
      tasks.cancel_siblings()
      figures
    },
  )

  reply
}

// Fails once the reader's time is up, and returns if it's canceled before that.
fn watch_reader(edit connection: listener.Connection) {
  _ = Net.wait_for_close(connection.socket)
  if tasks.sleep(time_after_close) is not :woke { return }

  // A read that's waiting behind long ones only ends when its turn comes. So this doesn't wait for
  // it to tell the reader, or to give up the memory that was reserved, which sending does.
  refuse(edit connection, :gone)
}

// The store ends a read that's in the way of its upkeep, as when it compacts its files. The read
// then starts over on the latest data, so that all of its figures are still those of one moment.
fn read_one_moment(read: Reading) -> Text {
  loop {
    return store.read_state(database.state(), read) catch error.Error(failure) {
      if failure.cause is not :slow or tasks.sleep(1s) is not :woke { fail failure }
      continue
    }
  }
}

fn record(events: [Event]) -> Text {
  // A batch is confirmed only once it has been saved, all in one change. The reply says nothing
  // but what became of its events.
  claim saved_state.Database.change.calls.size == 1
  claim if succeeds {
    any History.record_batch(_, batch) returned arrivals {
      batch == events and result == replies.receipt(arrivals)
    }
  }

  claim if succeeds { saved_state.Database.change returned _ }

  arrivals = database.change(rules.no_caller(), (state, _) => state.history.record_batch(events))
  replies.receipt(arrivals)
}

fn define(name: FunnelName, funnel: Funnel) -> Text {
  claim if succeeds {
    saved_state.Database.change returned _ and State.define(_, name, funnel) returned _
  }

  database.change(rules.no_caller(), (state, _) => state.define(name, funnel))
  "OK"
}

fn finalize(day: time.Date) -> Text {
  claim if succeeds {
    saved_state.Database.change returned _ and History.finalize(_, day, _) returned _
  }

  database.change(rules.no_caller(), (state, tx) => state.history.finalize(day, tx.now))
  "OK"
}

fn exclude(visitor: Visitor) -> Text {
  claim if succeeds {
    saved_state.Database.change returned _ and History.exclude(_, visitor) returned _
  }

  database.change(rules.no_caller(), (state, _) => state.history.exclude(visitor))
  "OK"
}

fn read_batch(edit connection: listener.Connection, count: BatchSize) -> List<Event> {
  var events = List<Event>()
  for number in 1..=count {
    line = connection.read_line(max_line_size)
    event = protocol.parse_event(line) catch reason {
      // The rest of the batch mustn't be taken for commands.
      for _ in number..count { connection.skip_line() }
      fail BadEvent { reason, number }
    }

    events.push(event)
  }

  events
}

// The listener closes these connections itself, and this is the last that they're told.
pub fn send_goodbye(socket: net.Conn, reason: listener.EndReason) {
  match reason {
    :full => _ = Net.write(socket, Rejection.busy.reply())
    :too_long => _ = Net.write(socket, Rejection.long.reply())
    :draining | :idle | :stopped(_) | :closed | :aborted => {}
  }
}
