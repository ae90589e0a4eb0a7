// Backups that the page once saved, and how some of their documents read then.
//
// Never edit a file in archive/ to get a test to pass, since customers hold registers like these,
// and documents with those words.

// These four have the whole text of every document, which paper.tests holds them to. The first two
// have every sort of change, reason, decision and bill, each in one wording.
pub const brief_backup: Str = embed "archive/brief.json"
pub const brief_text: Str = embed "archive/brief.txt"
pub const detailed_backup: Str = embed "archive/detailed.json"
pub const detailed_text: Str = embed "archive/detailed.txt"
pub const renewed_backup: Str = embed "archive/renewed.json"
pub const renewed_text: Str = embed "archive/renewed.txt"
pub const fixed_backup: Str = embed "archive/fixed.json"
pub const fixed_text: Str = embed "archive/fixed.txt"

// The examples, from before the page could renew. The text has only Maya's three documents.
pub const before_renewals: Str = embed "archive/before_renewals.json"
pub const before_renewals_text: Str = embed "archive/before_renewals.txt"

// From when a cancellation still raised a move. Maya's, from November 1, dropped her move, her ring
// and her deductible. The text has only that cancellation's document.
pub const dropped_move: Str = embed "archive/dropped_move.json"
pub const dropped_move_text: Str = embed "archive/dropped_move.txt"

// The rest have no text.

// From before dropped changes were warned of. Maya's October deductible dropped January's.
pub const dropped_deductible: Str = embed "archive/dropped_deductible.json"

// The examples, from before documents named kinds and rates.
pub const older_examples: Str = embed "archive/older_examples.json"

// From before decisions were undone. Ana's bike was sold, which dropped its revaluation, and
// correcting the sale's date left that dropped. Then a cancellation dropped her deductible.
pub const saved_before_undoing: Str = embed "archive/saved_before_undoing.json"
