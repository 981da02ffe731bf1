// The stored logical pages, in the order that they were put in their frames. It's a doubly linked
// list, so that leveling takes no longer on a large device than on a small one.

// `since` is the count of acknowledged writes when the page was put in its frame. It doesn't give
// the order, because a write and the move after it have the same count.
type Link { since: Int, older: Size?, newer: Size? }

pub type Ages {
  links: List<Link?>,  // for each logical page
  first: Size? = none,
  last: Size? = none,
  pub readonly order: ProofOnly<List<Size>> = proof_only([]),  // oldest first
}
  claim @first == @order.first() and @last == @order.last()
  claim every i, page in @order {
    @links.get(page) is some(some(link))
      and link.older == @order.get(i - 1)
      and link.newer == @order.get(i + 1)
  }
  claim every page, link in @links { link is none or @order.has(page) }
  claim every j in 0..@order.size {
    every i in 0..j { @order[i] != @order[j] }
  }

pub fn Ages.new(pages: Size) -> Ages {
  claim result.size() == pages and result.order.is_empty()
  claim every page: Int { result.since(page) is none }

  Ages { links: List.filled(pages, none) }
}

pub spec fn Ages.size(self) -> Int { @links.size }

pub spec fn Ages.since(self, page: Int) -> Int? { (try @links.get(page))?.since }

// The page that was put in its frame longest ago, and when.
pub fn Ages.oldest(self) -> (Size, Int)? {
  claim never panics
  claim (result is none) == @order.is_empty()
  claim if result is some((page, since)) { @order[0] == page and @since(page) == since }

  page = try @first
  link = @links[page] else panic("the first page is in the list")
  (page, link.since)
}

// Makes a page the newest, whether or not it was in the list.
pub fn Ages.renew(edit self, page: Size, now: Int) {
  proved require page < @size()
  claim never panics
  claim @size() == (old self).size()
  claim @order == left_out(old @order, page) + [page]
  claim every other: Int {
    @since(other) == if other == page { now } else { (old self).since(other) }
  }

  @remove(page)
  @links[page] = Link { since: now, older: @last, newer: none }
  if @last is some(last) { link_of(edit @links, last).newer = page } else { @first = page }
  @last = page
  @order = proof_only(@order + [page])
}

// Takes a page out of the list, if it's there.
pub fn Ages.remove(edit self, page: Size) {
  proved require page < @size()
  claim never panics
  claim @size() == (old self).size()
  claim @order == left_out(old @order, page)
  claim every other: Int {
    @since(other) == if other == page { none } else { (old self).since(other) }
  }

  Link { older, newer, .. } = @links[page].take() else return
  if older is some(other) { link_of(edit @links, other).newer = newer } else { @first = newer }
  if newer is some(other) { link_of(edit @links, other).older = older } else { @last = older }
  @order = proof_only(left_out(@order, page))
}

fn link_of(links: [Link?], page: Size) -> edit Link {
  links[page] else panic("a page's neighbors are in the list")
}

pub spec fn left_out(order: [Size], page: Size) -> [Size] {
  if order.find(page) is some(index) { order.without(index) } else { order }
}
