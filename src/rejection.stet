// Why a request was rejected. The client gets "ERR" and the case's name.
pub type Rejection =
  | unknown  // There's no such command.
  | args     // It has the wrong number of arguments.
  | bad      // An argument is malformed, or beyond the server's limits.
  | denied   // The token is wrong, or the command is for the other kind of caller.
  | missing  // There's no such show, shot or run, or no shot has that frame.
  | outside  // A frame is outside its show, shot or run, or the show has no such view.
  | overlap  // Another shot has some of those frames.
  | gone     // That isn't this machine's run, or no longer is.
  | stale    // A frame in the edit's range already has a newer revision.
  | used     // The show still has shots.
  | exists   // That name is taken.
  | full     // The queue has no room for it.
