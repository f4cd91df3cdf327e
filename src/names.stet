// The names that clients choose.

// Words for people to read.
pub type Label = Text where 1 <= it.size <= 200

// A pile, a supplier or a species. There are no capitals, so "Pine" can't be counted apart from
// "pine".
pub type Name = Text
  where is_name(it), "must be 1 to 64 lower-case letters, digits, hyphens or underscores"

fn is_name(text: Str) -> Bool {
  1 <= text.size <= 64 and text.bytes.all(byte => byte is 'a'..='z' | '0'..='9' | '-' | '_')
}

expect Name.of("north-2") is not none
expect Name.of(each("", "North", "a/b", "..", "a".repeat(65))) is none

// The number on a scale's ticket. No two tickets in the yard may have the same one.
pub type TicketId = Text
  where is_name(it.lower_ascii()), "must be 1 to 64 letters, digits, hyphens or underscores"
