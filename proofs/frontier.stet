// Where an entry can be in a frontier.

part of frontier

spec fn Frontier.has_near(self, open: Open, key: Int) -> Bool {
  is_chained(@links, @round, open) or any bucket in @current..@buckets.size {
    is_chained(@links, @buckets[bucket], open)
      and (bucket == @current or @base + (bucket << @shift) <= key)
  }
}

spec fn Frontier.has_distant(self, open: Open, key: Int) -> Bool {
  any entry in @distant.items() { entry.open == open and entry.key <= key }
}

spec fn is_chained(links: [Link], first: Int, open: Open) -> Bool {
  decreases first

  link = links.get(first - 1) else return false
  (link.distance == open.distance and link.junction == open.junction)
    or (link.next < first and is_chained(links, link.next, open))
}

proof fn stays_chained(links: [Link], added: Link, first: Int, open: Open) {
  require is_chained(links, first, open)
  decreases first
  claim is_chained(links + [added], first, open)

  next = links[first - 1].next
  if next < first and is_chained(links, next, open) { stays_chained(links, added, next, open) }
}

proof fn first_is_soonest(items: [Distant]) {
  require is_heap(items, is_sooner)
  claim every entry in items { items[0].key <= entry.key }

  prove every at in 0..items.size { items[0].key <= items[at].key } by { root_is_sooner(items, at) }
}

proof fn root_is_sooner(items: [Distant], at: Int) {
  require is_heap(items, is_sooner) and 0 <= at < items.size
  decreases at
  claim items[0].key <= items[at].key

  if at > 0 { root_is_sooner(items, (at - 1) / 2) }
}
