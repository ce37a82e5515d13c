// Chooses which of the board's numbered pages to ask for, until no ad that stayed up can be
// missing.
//
// Ads keep their order, but a withdrawal or a posting moves the later ones between pages. So a page
// is only *settled* once it's known that no ad before it was missed, and the reading goes back from
// one that isn't.
import error

const requests_per_page = 5

pub data Page { ids: List<Text>, total_pages: Size, total_ads: Size }

// `posted` and `withdrawn` add up the rises and falls in the total since `first`, the first reply.
pub type Paging {
  pub readonly next_page: Int? = 1,
  seen: Set<Text> = Set(),
  requests: Int = 0,
  most_pages: Size = 0,
  first: Totals = Totals {},
  posted: i128 = 0,
  withdrawn: i128 = 0,
  pass: Pass = Pass {},
}

data Totals { pages: Size = 0, ads: Size = 0 }

pub fn Paging.new() -> Paging { Paging {} }

// Takes the reply for `next_page`, and sets that to none if the list is now whole. Fails if it's
// time to give up.
pub fn Paging.add(edit self, page: Page) {
  number = @next_page else panic("the page was asked for")
  @count(page)

  is_last = number >= page.total_pages or page.ids.is_empty()
  visit = Visit { number, page, is_last, posted: @posted, withdrawn: @withdrawn }
  @next_page = @pass.add(visit)
  if @next_page is none {
    needed = @ads_needed()
    if @seen.size >= needed { return }

    // The pages left an ad out. That may pass, so they're read again while it turns up more.
    if @seen.size == @pass.seen_before {
      fail error.new(502, "its pages had only {@seen.size} of its {needed} ads")
    }

    @pass = Pass { seen_before: @seen.size }
    @next_page = 1
  }

  if @requests >= requests_per_page * @most_pages {
    fail error.new(502, "ads may still be missing after {@requests} page requests")
  }
}

fn Paging.count(edit self, page: Page) {
  if @requests == 0 {
    @first = Totals { pages: page.total_pages, ads: page.total_ads }
  }

  // Later growth earns no more requests, or a list that outgrew the reading would never end it.
  if @requests <= requests_per_page * @first.pages {
    @most_pages = max(@most_pages, page.total_pages)
  }

  change = page.total_ads - (@first.ads + @posted - @withdrawn)
  if change > 0 { @posted += change } else { @withdrawn -= change }

  @seen.extend(page.ids)
  @requests += 1
}

// A page with the wrong number of ads may have left out any ad. Then the only sign that none is
// missing is to have seen every ad that was ever listed.
fn Paging.ads_needed(self) -> i128 {
  if @pass.has_uneven_page { @first.ads + @posted } else { @first.ads - @withdrawn }
}

// One reply, and how far the total had risen and fallen by then.
data Visit { number: Int, page: Page, is_last: Bool, posted: i128, withdrawn: i128 }

// True if no ad that stayed up can lie after this page's ads and before the other's. One could slip
// in between if an ad was withdrawn before the other page was read, or posted after it was.
fn Visit.leads_to(self, other: Visit) -> Bool {
  other.number <= @number + 1 and other.withdrawn <= @withdrawn and other.posted >= @posted
}

fn Visit.has_all_its_ads(self, page_size: Size) -> Bool {
  left = max(@page.total_ads - (@number - 1) * page_size, 0)
  @page.ids.size == if @is_last { left } else { page_size }
}

// One reading from the first page to the last.
type Pass {
  seen_before: Size = 0,
  page_size: Size? = none,
  has_uneven_page: Bool = false,
  settled_ids: Set<Text> = Set(),
  last_settled: Visit? = none,
  unsettled: List<Visit> = [],  // the pages that it has gone back from, with the nearest last
  stuck_at: Int? = none,
  rereads_when_stuck: Bool = false,
}

// Returns the page to ask for next, or none once the last is settled.
fn Pass.add(edit self, take visit: Visit) -> Int? {
  page_size = @page_size else visit.page.ids.size
  @page_size = page_size
  if not visit.has_all_its_ads(page_size) { @has_uneven_page = true }

  if not @can_settle(visit) {
    back = max(min(visit.number - 1, visit.page.total_pages), 1)
    @unsettled.push(visit)
    return back
  }

  var reached = visit
  loop {
    if reached.is_last { return none }

    number = reached.number
    @settled_ids.extend(reached.page.ids)
    @last_settled = reached
    reached = @unsettled.pop() else return number + 1
    if not @can_settle(reached) { return @next_when_stuck(number) }
  }
}

fn Pass.can_settle(self, visit: Visit) -> Bool {
  visit.number == 1
    or visit.page.ids.any(id => @settled_ids.has(id))
    or (@last_settled is some(settled) and settled.leads_to(visit))
}

// A withdrawal on the way forward and a posting on the way back leave an ad unseen, and the two may
// keep taking turns. Reading a page twice gets out of step with them. Whether that's done changes
// each time that the reading is stuck again at the same page.
fn Pass.next_when_stuck(edit self, settled_page: Int) -> Int {
  if @stuck_at == settled_page { @rereads_when_stuck = not @rereads_when_stuck }
  @stuck_at = settled_page
  @unsettled.clear()
  if @rereads_when_stuck { settled_page } else { settled_page + 1 }
}
