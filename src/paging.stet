// What the routes that list things have in common.
import json { Json }
import server/http

pub type PageSize = Int where 1 <= it <= 50
pub const usual_page_size: PageSize = 20

pub data Paging is http.Query { from: Text = "", limit: PageSize = usual_page_size }

// To get the page after this one, send `next` as the query's `from`. The last page has none.
pub data Page<T> { items: List<T>, next: Text? }
pub Page<T: Json> is Json { writes_null = true }
