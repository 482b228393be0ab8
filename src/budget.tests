expect share_out([], 5) == []

test "corners go to the sprite that gains more from them" {
  expect share_out([[0, 5, 8], [0, 7, 9]], 1) == [0, 1]
  expect share_out([[0, 5, 8], [0, 7, 9]], 3) == [2, 1]
}

test "a sprite can win corners that only pay together" {
  expect share_out([[0, 5, 9], [0, 1, 20], [0, 6]], 2) == [0, 2, 0]
}

test "corners that gain nothing are left unspent, however many there are" {
  expect share_out([[0, 4, 4], [0, 0], [3]], 1 << 56) == [1, 0, 0]
}

test "a budget with room for everything is shared out quickly, even among many sprites" {
  menu: Menu = [0, 3, 5, 6, 6]
  expect share_out(List.filled(100_000, menu), each(400_000, 1 << 56)) == List.filled(100_000, 3)
}

type SmallMenu = List<u8> where 1 <= it.size <= 5
type SmallSpare = Int where 0 <= it <= 12

test "the shares gain as much as the best of all possible shares" (
  a: SmallMenu,
  b: SmallMenu,
  c: SmallMenu,
  spare: SmallSpare,
) {
  var most = 0
  for i in 0..a.size {
    for j in 0..b.size {
      for k in 0..c.size {
        if i + j + k <= spare { most = max(most, Int(a[i]) + b[j] + c[k]) }
      }
    }
  }

  shares = share_out([a.map(n => Int(n)), b.map(n => Int(n)), c.map(n => Int(n))], spare)
  expect shares.sum() <= spare
  expect Int(a[shares[0]]) + b[shares[1]] + c[shares[2]] == most
}

// The knapsack would run past a test's limit on steps.
test "no menus are slow to share if the budget has room for them all" (
  kinds: [SmallMenu; 3],
  extra: SmallSpare,
) {
  menus: List<Menu> = List.filled_by(100_000, i => kinds[i % 3].map(n => Int(n)))
  shares = share_out(menus, menus.sum(menu => menu.size - 1) + extra)
  expect shares.size == menus.size
  for i, share in shares { expect menus[i][share] == menus[i].max() }
}

test "a tie goes to the sprite that's listed later" {
  expect share_out([[0, 5], [0, 5], [0, 5]], 1) == [0, 0, 1]
  expect share_out([[0, 5], [0, 5], [0, 5]], 2) == [0, 1, 1]
}
