// Why no other way of sharing the corners gains more.
part of budget

// The textbook recurrence: try each share for the last sprite, and give the rest to the others.
spec fn best_gain(menus: [Menu], spare: Int) -> Int {
  decreases (menus.size, 1, 0)

  menu = menus.last() else return 0
  best_with_limit(menus, spare, menu.size - 1)
}

// The same, if the last sprite takes at most `limit` corners.
spec fn best_with_limit(menus: [Menu], spare: Int, limit: Int) -> Int {
  require menus.size >= 1 and 0 <= limit < menus[menus.size - 1].size
  decreases (menus.size, 0, limit)

  at_limit = best_gain(menus[..menus.size - 1], spare - limit) + menus[menus.size - 1][limit]
  if limit == 0 { return at_limit }
  below_limit = best_with_limit(menus, spare, limit - 1)
  if limit <= spare { max(below_limit, at_limit) } else { below_limit }
}

// The same again, with the other sprites' best gains looked up in a table.
spec fn best_from_table(gains: [Int], menu: Menu, spare: Int, limit: Int) -> Int {
  at_limit = (gains.get(spare - limit) else 0) + (menu.get(limit) else 0)
  if limit <= 0 { return at_limit }
  below_limit = best_from_table(gains, menu, spare, limit - 1)
  if limit <= spare { max(below_limit, at_limit) } else { below_limit }
}

proof fn table_step(menus: [Menu], gains: [Int], spare: Int, limit: Int) {
  require menus.size >= 1 and 0 <= limit < menus[menus.size - 1].size and 0 <= spare < gains.size
  require every count, gain in gains { gain == best_gain(menus[..menus.size - 1], count) }
  claim best_from_table(gains, menus[menus.size - 1], spare, limit)
    == best_with_limit(menus, spare, limit)

  if limit > 0 { table_step(menus, gains, spare, limit - 1) }
}

// The last sprite's share in a best sharing.
spec fn last_share(menus: [Menu], spare: Int, limit: Int) -> Int {
  require menus.size >= 1 and 0 <= limit < menus[menus.size - 1].size and spare >= 0
  claim 0 <= result <= min(spare, limit)
  claim best_with_limit(menus, spare, limit)
    == best_gain(menus[..menus.size - 1], spare - result) + menus[menus.size - 1][result]

  if limit == 0 or best_with_limit(menus, spare, limit) > best_with_limit(menus, spare, limit - 1) {
    return limit
  }

  last_share(menus, spare, limit - 1)
}

// How many corners a best sharing leaves for the left group, once the right has had its shares.
spec fn left_over(left: [Menu], right: [Menu], spare: Int) -> Int {
  require spare >= 0
  claim 0 <= result <= spare
  claim best_gain(left, result) + best_gain(right, spare - result) >= best_gain(left + right, spare)

  menu = right.last() else return spare
  others = right[..right.size - 1]
  taken = last_share(left + right, spare, menu.size - 1)
  rest = left_over(left, others, spare - taken)
  prove (left + right)[..left.size + others.size] == left + others
  proof no_share_beats_best(right, spare - rest, menu.size - 1, taken)
  rest
}

proof fn no_share_beats_best(menus: [Menu], spare: Int, limit: Int, taken: Int) {
  require menus.size >= 1 and 0 <= taken <= limit < menus[menus.size - 1].size and taken <= spare
  claim best_gain(menus[..menus.size - 1], spare - taken) + menus[menus.size - 1][taken]
    <= best_with_limit(menus, spare, limit)

  if taken < limit { no_share_beats_best(menus, spare, limit - 1, taken) }
}

proof fn none_beats_best(menus: [Menu], shares: [Int], spare: Int) {
  require is_allowed(menus, shares, spare)
  claim total_gain(menus, shares) <= best_gain(menus, spare)

  if menus.size > 0 {
    last = menus.size - 1
    none_beats_best(menus[..last], shares[..last], spare - shares[last])
    no_share_beats_best(menus, spare, menus[last].size - 1, shares[last])
  }
}
