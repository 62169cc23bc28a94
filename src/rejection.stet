// Why a request was rejected. The client gets "ERR" and the case's name.
pub type Rejection =
  | unknown  // There's no such command, or it has the wrong number of arguments.
  | bad      // An argument is malformed or out of range.
  | full     // The site has used up a quota.
  | denied   // The token is wrong.
  | busy     // The server can't do this now, so try again later.
