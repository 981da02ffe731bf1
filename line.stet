// A line of small numbers, oldest first. It's a doubly linked list, so joining it or leaving it
// takes no longer in a long line than in a short one. Its user keeps what each number stands for.

type Link { older: Size? = none, newer: Size? = none }

pub type Line {
  links: List<Link>,  // for each number, though it means nothing unless that number is in the line
  pub readonly first: Size? = none,
  last: Size? = none,
  pub readonly order: ProofOnly<List<Size>> = proof_only([]),
}
  claim @first == @order.first() and @last == @order.last() and are_distinct(@order)
  claim every i, member in @order {
    @links.get(member) is some(link)
      and link.older == @order.get(i - 1)
      and link.newer == @order.get(i + 1)
  }

pub spec fn are_distinct(members: [Size]) -> Bool {
  every j in 0..members.size {
    every i in 0..j { members[i] != members[j] }
  }
}

// The numbers below this can join the line.
pub spec fn Line.limit(self) -> Int { @links.size }

pub fn Line.new(limit: Size) -> Line {
  claim result.limit() == limit and result.order.is_empty()

  Line { links: List.filled(limit, Link {}) }
}

pub inline fn Line.raise_limit(edit self) {
  claim never panics
  claim @limit() == (old self).limit() + 1 and @order == old @order

  @links.push(Link {})
}

// Adds a number at the back.
pub inline fn Line.push(edit self, member: Size) {
  proved require member < @limit() and not @order.has(member)
  claim never panics
  claim @limit() == (old self).limit() and @order == old @order + [member]

  @links[member] = Link { older: @last }
  if @last is some(last) { @links[last].newer = member } else { @first = member }
  @last = member
  @order = proof_only(@order + [member])
}

pub inline fn Line.remove(edit self, member: Size) {
  proved require @order.has(member)
  spec index = (old @order).find(member) else -1
  claim never panics
  claim @limit() == (old self).limit() and @order == (old @order).without(index)

  Link { older, newer } = @links[member]
  prove @order[index] == member
    and older == @order.get(index - 1)
    and newer == @order.get(index + 1)
  if older is some(other) { @links[other].newer = newer } else { @first = newer }
  if newer is some(other) { @links[other].older = older } else { @last = older }
  @order = proof_only(@order.without(index))
}

// The numbers in the line, oldest first.
pub fn Line.members(self) -> List<Size> {
  claim result == @order

  spec size = @order.size
  var found = List<Size>(), next = @first
  while next is some(member) {
    invariant found.size <= size
      and found == @order[..found.size]
      and next == @order.get(found.size)
    decreases size - found.size

    found.push(member)
    next = @links[member].newer
  }

  found
}
