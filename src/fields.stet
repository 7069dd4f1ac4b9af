// Inputs that several routes read.
import unicode
import server/owned

pub type Name = Text
  where it.char_count() <= 200 and not unicode.trim(it).is_empty(),
    "must have 1 to 200 characters, and not be blank"

pub type Remark = Text where it.char_count() <= 2000, "must have at most 2000 characters"

// Reads a list's `after` and `limit` from the query string.
pub type Paging = owned.Wanted<200>
