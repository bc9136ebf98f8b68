// Why a request was rejected. The client gets "ERR" and the case's name, and nothing has changed.
pub type Rejection =
  | unknown  // The line isn't a command.
  | args     // The command or an event has the wrong number of words, or `days` isn't 0 to 30.
  | token    // The token isn't one of the server's.
  | busy     // This address has tried too many wrong tokens.
  | denied   // The connection's role doesn't allow the command.
  | batch    // EVENTS isn't followed by a number from 1 to 1,000.
  | name     // A name or a visitor's token is too long, or isn't printable ASCII.
  | time     // An event's time isn't in RFC 3339.
  | day      // A day isn't YYYY-MM-DD, or a period ends before it starts.
  | early    // The day can't be final, because it isn't over.
  | steps    // A funnel has no steps, has too many, or has one twice.
  | exists   // A funnel with other steps already has that name.
  | missing  // There's no such funnel.
  | full     // There's no room for another funnel.
  | gone     // The reader closed its side, and the figures weren't ready 5 seconds later.

// After these, there's no telling where the next request starts, or whether the client belongs here
// at all.
pub fn Rejection.closes_connection(self) -> Bool { self is :unknown | :batch | :token | :busy }
