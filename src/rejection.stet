// Every way in which a request can be refused. README.md has the same list, for users.
//
// The connection is closed when there's no telling where the next request starts or whether the
// client belongs here at all, and when the client has left or there's no room for it. A refused
// request has changed nothing, except that after `down` a write may have been saved.
pub table Rejection | closes_connection: Bool {
  // The request is malformed.
  unknown           | true   // The line isn't a command, or isn't UTF-8 and isn't an EXCLUDE.
  long              | true   // The line is over 4,096 bytes.
  batch             | true   // EVENTS isn't followed by a number from 1 to 1,000.
  args              | false  // A line has too few or too many words, or `days` isn't 0 to 30.
  name              | false  // A name or a visitor's token is too long, or not printable ASCII.
  time              | false  // An event's time isn't in RFC 3339.
  day               | false  // A day isn't YYYY-MM-DD, or a period ends before it starts.
  steps             | false  // A funnel has no steps, has too many, or has one twice.

  // The client may not send it.
  token             | true   // The token isn't one of the server's.
  denied            | false  // The connection's role doesn't allow the command.

  // It doesn't suit the saved data, or the date.
  missing           | false  // There's no such funnel.
  exists            | false  // A funnel with other steps already has that name.
  full              | false  // There's no room for another funnel.
  early             | false  // The day can't be final, because it isn't over.

  // The server couldn't finish it.
  busy              | true   // Connections or wrong tokens are too many, or memory is short.
  down              | false  // The store failed, or the server is shutting down.
  gone              | true   // The figures weren't ready 5 seconds after the reader closed.
}

// The line that the client gets.
pub fn Rejection.reply(self, detail: Str = "") -> Text { "ERR {@name}{detail}\n" }
