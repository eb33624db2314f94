// Why a request got no result. The client is sent "ERR" and the case's name.
pub type Refusal =
  | unknown  // There's no such command. The connection is then closed.
  | bad      // An argument is missing, malformed or too long.
  | busy     // Too many questions are waiting for the founder.
  | timeout  // The founder didn't answer in time.
  | closing  // The relay is shutting down.
