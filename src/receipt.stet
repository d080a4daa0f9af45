// What the store keeps for a retry of `POST /pages`. The reply itself would be a copy of up to 50
// posts, so a receipt has just the page's id.
import json { Json }
import server/http { Created, Reply, Response }
import ./state { PageId }

data Receipt is Json { id: PageId }

pub spec fn is_for(response: Response, id: PageId) -> Bool {
  response.bytes() is some(body) and json.means(json.unmarked(body), Receipt { id })
}

pub fn of(id: PageId) -> Response {
  claim is_for(result, id)

  Created(Receipt { id }).respond()
}

pub fn page_in(kept: Response) -> PageId {
  json.decode<Receipt>(kept.bytes() else panic("a receipt has no secret")).id
}
