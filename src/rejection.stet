// Why a request was rejected. The client gets "ERR" and the case's name.
pub type Rejection =
  | unknown  // There's no such command.
  | args     // It has the wrong number of arguments.
  | bad      // An argument is malformed, or beyond the server's limits.
  | denied   // The token is wrong, or the command is for the other kind of caller.
  | exists   // That name is taken.
  | full     // The queue has no room for it.
