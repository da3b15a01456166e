// How long lists are sent: a client passes each page's `next` as `from`, until it's null.
import json { Json }
import server/http

pub type PageSize = Int where 1 <= it <= 1_000
pub const usual_page_size: PageSize = 200

pub data Paging is http.Query { from: Text = "", limit: PageSize = usual_page_size }

pub data Page<T> { items: List<T>, next: Text? }
pub Page<T: Json> is Json { writes_null = true }
