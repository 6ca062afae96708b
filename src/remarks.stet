// The note that someone sends with a decision, and the remark that's saved of it.
import json { Json }
import server/saved_state { Tx }
import ./state { Note, Remark }

// The note may be left out of either body, but they differ on a null one. A rejection or a void
// gets 400 for it, as a review does, while publishing takes it as missing.
pub data Reason { note: Note = "" }
pub Reason is Json

pub data NullableReason { note: Note? }
pub NullableReason is Json

// It's by whoever is making the change, at the time of that change.
pub fn remark(tx: Tx, note: Note) -> Remark { Remark { by: tx.user_id, at: tx.now, note } }
