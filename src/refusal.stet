// Why a request got no result. The client is sent "ERR" and the case's name.
pub type Refusal =
  | unknown    // There's no such command.
  | bad        // An argument is missing, malformed or too long.
  | denied     // The first line on the founder's port wasn't LOGIN with her token.
  | missing    // There's no such question or rule.
  | disagrees  // The rule can't be approved or written, because a recorded answer contradicts it.
  | busy       // There's no room for this customer, or too many wrong tokens were tried.
  | timeout    // The founder didn't answer in time.
  | closing    // The relay is shutting down.
  | down       // The change couldn't be saved or had no room, or it isn't known whether it was.
