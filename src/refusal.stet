// Why a request was refused. The client gets "ERR" and the case's name.
pub type Refusal =
  | unknown   // There's no such command.
  | args      // It has the wrong number of arguments.
  | bad       // An argument is malformed.
  | denied    // The key is wrong, or has been replaced.
  | later     // This address has tried too often, or the other side of the call is far behind.
  | exists    // That name is taken.
  | missing   // There's no such account, friend or attempt.
  | full      // A limit has been reached.
  | few       // The account's friends couldn't give enough support, or this one weighs nothing.
  | ended     // The attempt has ended.
  | closed    // That friend has no call, has given a verdict, or has no say in the attempt.
  | wrong     // That isn't the attempt's code.
  | silent    // The friend and the claimant haven't both heard from each other.
  | early     // The attempt has no recommendation.
  | changed   // The recommendation isn't the one that the team named.
  | away      // The other side of the call isn't connected.
  | replaced  // A newer connection with the same key has taken this one's place.
