// What the routes have in common.
import error
import server/http

pub type PageSize = Int where 1 <= it <= 200

pub data Paging { from: Text = "", limit: PageSize = 50 }
pub Paging is http.Query

// Refuses to add one more of something when there are already `limit`.
pub fn check_room(count: Int, limit: Int, things: Literal) {
  if count >= limit {
    fail error.conflict("there can be at most {limit} {things}", code: "over_quota")
  }
}
