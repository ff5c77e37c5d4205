// Inputs that several routes take.
import error
import server/http
import server/owned

pub type Name = Text
  where 1 <= it.char_count() <= 100 and not it.is_blank(),
    "must have 1 to 100 characters, and can't be blank"

// Reads a list's `after` and `limit` from the query string.
pub type Paging = owned.Wanted<100>

pub data OfSource { source_id: Int? = none }
pub OfSource is http.Query

// Returns the row that a field of the body refers to, or fails with 400.
pub fn known<T>(field: Str, take row: T?) -> T { error.check_field(field, row, "wasn't found") }

pub fn name_taken() -> error.Error { error.conflict("that name is taken", code: "name_taken") }
