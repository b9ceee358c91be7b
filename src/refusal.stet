// Why a command wasn't carried out. Commands are "refused", and rows are "rejected".

// The client gets "ERR", the code's name and the message.
pub data Refusal { code: Code, message: Text }

pub type Code =
  | syntax      // The line isn't a command.
  | auth        // The client hasn't sent a valid token.
  | schema      // The tables can't be defined as they were given.
  | rule        // The cleaning rule is malformed, or doesn't fit its column's type.
  | missing     // There's no such batch, row, table, column or record.
  | key         // The key doesn't fit its table.
  | exists      // A batch already has that name.
  | position    // The rows don't start where the batch ends.
  | committed   // The batch can no longer be changed.
  | rejections  // The batch has more rejected rows than the commit allows.
  | limit       // The command would go over a size limit or a quota.
  | busy        // Nothing was done, and the command may work later.
  | failed      // Nothing was done, because of a fault in the server, such as a full disk.
  | unsure      // The change may or may not have been saved.
