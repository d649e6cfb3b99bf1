// The query of a route that sends a list in pages.
import server/http

type PageSize = Int where 1 <= it <= 200

// `from` is the last page's `next`.
pub data Wanted { from: Text = "", limit: PageSize = 50 }
pub Wanted is http.Query
