// Inputs that several routes read, and the checks on them.
import sql { Row }
import unicode
import server/db { Tx }
import server/owned

pub type Name = Text
  where it.char_count() <= 200 and not unicode.trim(it).is_empty(),
    "must have 1 to 200 characters, and not be blank"

// A payment's reference or a property's address. A policy has each just once, going by its key.
pub type Label = Name where not label_key(it).is_empty(), "must not be blank"

pub fn label_key(label: Str) -> Text {
  var visible = Text()
  for char in label.chars {
    if not is_ignored(char) { visible.push_char(char) }
  }

  unicode.name_key(unicode.words(visible).join(" "))
}

// The invisible characters that come along when text is pasted.
fn is_ignored(char: Char) -> Bool {
  Int(char) is 0xAD | 0x200B..=0x200F | 0x202A..=0x202E | 0x2060 | 0xFEFF
}

pub data StoredLabel is Row { label: Text, stored_key: Text }

// Whether `label` is the same as one of `stored` that its table's unique index wouldn't match.
//
// Older releases took a label's `unicode.name_key` as its key, and those rows stay as they are.
// Where that isn't its `label_key`, this compares the labels themselves.
pub fn matches_older_label(edit tx: Tx, label: Label, stored: sql.Rows<StoredLabel>) -> Bool {
  older = tx.all<Text>("select label from {stored} stored where stored_key ~ {outdated_key}")
  key = label_key(label)
  older.any(other => label_key(other) == key)
}

// This regular expression finds an older key by the characters that no `label_key` has.
const outdated_key: Text = "  |[{chars_in_no_key()}]"

fn chars_in_no_key() -> Text {
  var found = Text()
  for code in u32(0)..0x10000 {
    char = Char.of(code) else continue
    if is_ignored(char) or (char.is_space() and char != ' ') { found.push_char(char) }
  }

  found
}

pub type Remark = Text where it.char_count() <= 2000, "must have at most 2000 characters"

// Reads a list's `after` and `limit` from the query string.
pub type Paging = owned.Wanted<200>

// Fails as an insert would if the database can't hold the text, as when that has a NUL.
pub fn check_storable(edit tx: Tx, text: Str) { _ = tx.one<Text>("select {text}::text") }
