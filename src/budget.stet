// Shares spare corners among sprites so that they gain the most in total.
//
// Handing out one corner at a time would miss a sprite that gains little from its next corner and a
// lot from the one after. So this solves the knapsack problem exactly. It splits the corners
// between two halves of the sprites, and then within each half, which needs no table of sprites by
// corners.
part proofs/budget

// What one sprite gains from no spare corners, from one, from two, and so on.
pub type Menu = List<Int> where it.size >= 1

pub spec fn is_allowed(menus: [Menu], shares: [Int], spare: Int) -> Bool {
  shares.size == menus.size
    and shares.sum() <= spare
    and every i, share in shares { 0 <= share < menus[i].size }
}

pub spec fn total_gain(menus: [Menu], shares: [Int]) -> Int {
  menu = menus.last() else return 0
  taken = shares.last() else return 0
  total_gain(menus[..menus.size - 1], shares[..shares.size - 1]) + (menu.get(taken) else 0)
}

pub spec fn wastes_none(menus: [Menu], shares: [Int]) -> Bool {
  shares.size == menus.size and every i, share in shares {
    0 <= share < menus[i].size and every fewer in 0..share { menus[i][fewer] < menus[i][share] }
  }
}

// Returns how many spare corners each sprite gets.
pub fn share_out(menus: [Menu], spare: Size) -> List<Int> {
  claim is_allowed(menus, result, spare)
  claim every rival: List<Int> {
    if is_allowed(menus, rival, spare) { total_gain(menus, rival) <= total_gain(menus, result) }
  }

  // No sprite would do as well with a smaller share.
  claim wastes_none(menus, result)

  // The knapsack takes time by sprites × corners, so skip it if they don't have to compete.
  if spare >= menus.sum(menu => menu.size - 1) { return favorites(menus) }

  prove every rival: List<Int> {
    if is_allowed(menus, rival, spare) { total_gain(menus, rival) <= best_gain(menus, spare) }
  } by {
    none_beats_best(menus, rival, spare)
  }

  divide(menus, spare)
}

// The share that each sprite would take if there were no limit.
fn favorites(menus: [Menu]) -> List<Int> {
  claim wastes_none(menus, result)
  claim every rival: List<Int> {
    if is_allowed(menus, rival, rival.sum()) {
      total_gain(menus, rival) <= total_gain(menus, result)
    }
  }

  menus.map(menu => favorite(menu))
}

// The smallest share that gains the most.
fn favorite(menu: [Int]) -> Size {
  menu.find_max_by(gain => gain) else panic("no menu is empty")
}

fn divide(menus: [Menu], spare: Size) -> List<Int> {
  claim is_allowed(menus, result, spare)
  claim total_gain(menus, result) >= best_gain(menus, spare)
  claim wastes_none(menus, result)

  if menus.is_empty() { return [] }
  if menus is [menu] {
    affordable = menu.first_items(spare + 1)
    prove affordable[last_share(menus, spare, menu.size - 1)] == best_gain(menus, spare)
    return [favorite(affordable)]
  }

  left = menus[..menus.size / 2]
  right = menus[menus.size / 2..]
  for_left = best_split(left, right, spare)
  left_shares = divide(left, for_left)
  right_shares = divide(right, spare - for_left)
  left_shares + right_shares
}

// How many of the spare corners should go to the left group.
fn best_split(left: [Menu], right: [Menu], spare: Size) -> Size {
  claim result <= spare
  claim best_gain(left, result) + best_gain(right, spare - result) >= best_gain(left + right, spare)

  left_gains = best_gains(left, spare)
  right_gains = best_gains(right, spare)
  totals = List.filled_by(spare + 1, count => left_gains[count] + right_gains[spare - count])

  spec ideal = left_over(left, right, spare)
  prove totals[ideal] >= best_gain(left + right, spare)
  totals.find_max_by(total => total) else panic("there's a total for no corners")
}

// The most that the sprites can gain from each number of corners up to `spare`.
fn best_gains(menus: [Menu], spare: Size) -> List<Int> {
  claim result.size == spare + 1
  claim every count, gain in result { gain == best_gain(menus, count) }

  var gains = List.filled(spare + 1, 0)
  for at, menu in menus {
    // The table is exact for the sprites so far.
    invariant every count, gain in gains { gain == best_gain(menus[..at], count) }

    next = with_menu(gains, menu)
    prove every count in 0..gains.size { next[count] == best_gain(menus[..at + 1], count) } by {
      table_step(menus[..at + 1], gains, count, menu.size - 1)
    }

    gains = next
  }

  gains
}

// Adds one more sprite to a table of best gains.
fn with_menu(gains: [Int], menu: Menu) -> List<Int> {
  claim result.size == gains.size
  claim every count, gain in result { gain == best_from_table(gains, menu, count, menu.size - 1) }

  var best = gains.map(gain => gain + menu[0])
  for taken in 1..menu.size {
    invariant every count, gain in best { gain == best_from_table(gains, menu, count, taken - 1) }

    for count in taken..gains.size {
      best[count] = max(best[count], gains[count - taken] + menu[taken])
    }
  }

  best
}
