// Ids count up from 0 and are never reused, so the smaller of two is the older.
pub type EntryId = distinct Int
pub type ReadingId = distinct Int
