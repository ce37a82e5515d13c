// A board whose list changes while it's being read, which several modules' tests share.
import json

// The number picks a place in the list, and 0 is its front.
pub type Change = posting(u8) | withdrawal(u8)

// `changes` has what happens after each request, and starts again once it has run out. The totals
// count the `hidden` ads, but the pages leave them out.
pub data BusyBoard {
  ids: List<Text>,
  always_up: List<Text>,
  page_size: Size,
  changes: List<List<Change>>,
  hidden: List<Text> = [],
  requests: Size = 0,
  most_pages: Size = 0,
}

pub fn BusyBoard.new(size: Size, page_size: Size, changes: [List<Change>] = []) -> BusyBoard {
  ids = List.filled_by(size, at => "old{at}")
  BusyBoard { ids, always_up: ids, page_size, changes: copy changes }
}

pub fn BusyBoard.page(edit self, number: Int) -> Text {
  if @requests > 0 and not @changes.is_empty() {
    due = copy @changes[(@requests - 1) % @changes.size]
    for at, change in due { @apply(change, "new{@requests}x{at}") }
  }

  total_pages = @ids.size.ceil_div(@page_size)
  @requests += 1
  @most_pages = max(@most_pages, total_pages)

  shown = @ids[min((number - 1) * @page_size, @ids.size)..].first_items(@page_size)
  listings = shown.filter(id => not @hidden.has(id)).map(id => listing.replace("ID", id))
  totals = json.object().put("total_pages", total_pages).put("total_ads", @ids.size)
  totals.raw_list("ads", listings).finish()
}

// Each ad has a title of its own, so that no two are likely duplicates.
const listing = `{"id":"ID","title":"ID","advertiser":"Acme","posted":"2026-11-02",`
  + `"location":{"state":"NSW","region":"Sydney"}}`

fn BusyBoard.apply(edit self, change: Change, new_id: Str) {
  match change {
    :posting(at) => @ids.insert(at % (@ids.size + 1), new_id)
    :withdrawal(at) => if not @ids.is_empty() {
      withdrawn = @ids.remove(at % @ids.size)
      @always_up.retain(id => id != withdrawn)
    }
  }
}

// Makes one of these changes after every so many requests.
pub fn after_every(requests: Size, changes: [Change]) -> List<List<Change>> {
  changes.flat_map(change => List.filled(requests - 1, List<Change>()) + [[change]])
}
