// Where an entry can be in a frontier.

part of frontier

spec fn Frontier.has_near(self, open: Open, key: Int) -> Bool {
  is_chained(@links, @round, open) or any bucket in @current..@buckets.size {
    is_chained(@links, @buckets[bucket], open)
      and (bucket == @current or @base + (bucket << @shift) <= key)
  }
}

spec fn Frontier.has_distant(self, open: Open, key: Int) -> Bool {
  any entry in @distant.items() { entry.open == open and entry.key <= key }
}

spec fn is_chained(links: [Link], first: Int, open: Open) -> Bool {
  decreases first

  link = links.get(first - 1) else return false
  (link.distance == open.distance and link.junction == open.junction)
    or (link.next < first and is_chained(links, link.next, open))
}
