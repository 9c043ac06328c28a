// Why a request was rejected. The gateway gets "ERR" and the case's name.
pub type Rejection =
  | unknown     // There's no such command.
  | bad         // An argument is missing, malformed or out of range.
  | fragment    // The text isn't a fragment.
  | long        // The text wouldn't fit in one message.
  | missing     // The phone has no such book.
  | unsendable  // The book can't be sent in 255 texts without splitting a letter.
  | full        // The phone is at a quota, or 16 other fragments are pending for this part.
