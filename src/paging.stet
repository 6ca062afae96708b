// Lists are sent in pages. A page's `next` is the following page's `cursor`, or null at the end.
import json { Json }
import server/http

pub type PageSize = Int where 1 <= it <= 1000

pub data Wanted { cursor: Text = "", limit: PageSize = 100 }
pub Wanted is http.Query

pub data Page<T> { items: List<T>, next: Text? }
pub Page<T: Json> is Json { writes_null = true }
