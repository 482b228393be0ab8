// Why the best sharing of the menus is the best plan. Each outline of a rival plan is matched by a
// rung of its sprite's ladder, so the rival turns into a sharing that gains at least as much.
part of plans

// The highest rung that's allowed as many corners as the outline has.
spec fn rung_for(ladder: [Outline], outline: Outline) -> Int {
  first = ladder.first() else return -1
  min(outline.corners.size - first.corners.size, ladder.size - 1)
}

spec fn is_matched(sprite: Sprite, ladder: [Outline], outline: Outline, corner_cost: Int) -> Bool {
  rung = rung_for(ladder, outline)
  rung >= 0
    and net_gain(sprite, outline, corner_cost) <= net_gain(sprite, ladder[rung], corner_cost)
}

spec fn are_matched(
  sprites: [Sprite],
  ladders: [Ladder],
  plan: [Outline],
  corner_cost: Int,
) -> Bool {
  sprites.size == ladders.size == plan.size
    and every i, outline in plan { is_matched(sprites[i], ladders[i], outline, corner_cost) }
}

spec fn is_menu_for(sprite: Sprite, ladder: [Outline], menu: [Int], corner_cost: Int) -> Bool {
  menu.size == ladder.size and every rung, gain in menu {
    gain == sprite.appearances * net_gain(sprite, ladder[rung], corner_cost)
  }
}

spec fn are_menus_for(
  sprites: [Sprite],
  ladders: [Ladder],
  menus: [Menu],
  corner_cost: Int,
) -> Bool {
  sprites.size == ladders.size == menus.size
    and every i, menu in menus { is_menu_for(sprites[i], ladders[i], menu, corner_cost) }
}

spec fn rungs_for(ladders: [Ladder], plan: [Outline]) -> [Int] {
  require ladders.size == plan.size
  claim result.size == plan.size
  claim every i, rung in result { rung == rung_for(ladders[i], plan[i]) }

  if plan.is_empty() { return [] }
  last = plan.size - 1
  rungs_for(ladders[..last], plan[..last]) + [rung_for(ladders[last], plan[last])]
}

proof fn rungs_fit(sprites: [Sprite], ladders: [Ladder], plan: [Outline], corner_cost: Int) {
  require are_matched(sprites, ladders, plan, corner_cost)
  claim rungs_for(ladders, plan).sum() >= 0
  claim ladders.sum(ladder => ladder[0].corners.size) + rungs_for(ladders, plan).sum()
    <= plan.sum(outline => outline.corners.size)

  if plan.size > 0 {
    last = plan.size - 1
    rungs_fit(sprites[..last], ladders[..last], plan[..last], corner_cost)
  }
}

proof fn rungs_gain_no_less(
  sprites: [Sprite],
  ladders: [Ladder],
  menus: [Menu],
  plan: [Outline],
  terms: Terms,
) {
  require are_matched(sprites, ladders, plan, terms.corner_cost)
  require are_menus_for(sprites, ladders, menus, terms.corner_cost)
  claim plan_gain(sprites, plan, terms) <= budget.total_gain(menus, rungs_for(ladders, plan))

  if plan.size > 0 {
    last = plan.size - 1
    rungs_gain_no_less(sprites[..last], ladders[..last], menus[..last], plan[..last], terms)
  }
}

proof fn gain_of_shares(
  sprites: [Sprite],
  ladders: [Ladder],
  menus: [Menu],
  shares: [Int],
  plan: [Outline],
  terms: Terms,
) {
  require are_menus_for(sprites, ladders, menus, terms.corner_cost)
  require plan.size == shares.size == sprites.size
  require every i, share in shares {
    0 <= share < ladders[i].size and plan[i] == ladders[i][share]
  }

  claim plan_gain(sprites, plan, terms) == budget.total_gain(menus, shares)

  if plan.size > 0 {
    last = plan.size - 1
    gain_of_shares(
      sprites[..last],
      ladders[..last],
      menus[..last],
      shares[..last],
      plan[..last],
      terms,
    )
  }
}

proof fn lower_rungs_gain_less(
  sprite: Sprite,
  ladder: [Outline],
  menu: [Int],
  share: Int,
  corner_cost: Int,
) {
  require is_menu_for(sprite, ladder, menu, corner_cost)
  require 0 <= share < ladder.size and ladder[share].corners.size <= ladder[0].corners.size + share
  require every fewer in 0..share { menu[fewer] < menu[share] }
  claim every simpler: Outline {
    if is_matched(sprite, ladder, simpler, corner_cost) {
      is_worth_more_corners(sprite, ladder[share], simpler, corner_cost)
    }
  }
}

proof fn gains_are_alike(plain: [Sprite], dented: [Sprite], plan: [Outline], terms: Terms) {
  require are_alike(plain, dented)
  claim plan_gain(plain, plan, terms) == plan_gain(dented, plan, terms)

  if plain.size > 0 and plan.size > 0 {
    last = plain.size - 1
    gains_are_alike(plain[..last], dented[..last], plan[..plan.size - 1], terms)
  }
}
