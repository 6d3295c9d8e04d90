// What several routes read from a request.
import error
import server/owned

pub type Name = Text where 1 <= it.char_count() <= 100

// A list's `after` and `limit`, from the query string.
pub type Paging = owned.Wanted<100>

// Fails with 400 if the lookup of an id that was sent in `field` found nothing.
pub fn must_exist(field: Str, found: Int?) { _ = error.check_field(field, found, "wasn't found") }
