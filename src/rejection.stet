// Why a request was rejected. The client gets "ERR" and the case's name, and nothing has changed.
pub type Rejection =
  | unknown  // The line isn't a command.
  | args     // The command has the wrong number of arguments.
  | name     // A name is too long, or isn't printable ASCII.
  | steps    // A funnel has no steps, has too many, or has one twice.
  | exists   // A funnel with other steps already has that name.
  | full     // There's no room for another funnel.
