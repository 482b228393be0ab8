// Chooses an outline for every sprite, within the corner budget.
import ./budget { Menu }
import ./dents
import ./geometry { HalfPixels, enclosed_area }
import ./masks { Mask }
import ./outlines { Outline }
import ./safety
import ./silhouettes { Silhouette }

part proofs/plans

pub data Sprite {
  name: Text,
  appearances: Size,
  silhouette: Silhouette,

  // The visible pixels of all frames. They take far more memory than the silhouette, so they're
  // only kept if the outline may have dents.
  mask: Mask? = none,
}

pub fn Sprite.allows_dents(self) -> Bool { @mask is not none }

pub spec fn Sprite.covers(self, frame: Mask) -> Bool {
  @silhouette.covers(frame) and if @mask is some(mask) { mask.covers(frame) }
}

pub fn Sprite.plain_area(self) -> HalfPixels { 2 * @silhouette.width * @silhouette.rows.size }

// Outlines with ever more corners and ever less area.
fn Sprite.choices(self) -> List<Outline> {
  claim outlines.is_improving(result)
  claim outlines.has_one_within(result, 4, 2 * @silhouette.width * @silhouette.rows.size)
  claim if not @allows_dents() { result == outlines.candidates(@silhouette) }
  claim every outline in outlines.candidates(@silhouette) {
    outlines.has_one_within(result, outline.corners.size, outline.area)
  }

  claim if @mask is some(pixels) {
    every outline in dents.candidates(pixels, @silhouette, outlines.candidates(@silhouette)) {
      is_on_offer(result, outline)
    }
  }

  claim every outline in result {
    outlines.is_among_or_beats(outlines.candidates(@silhouette), outline)
  }

  convex = outlines.candidates(@silhouette)
  mask = @mask else return convex
  outlines.with_others(convex, dents.candidates(mask, @silhouette, convex), @silhouette.rectangle())
}

pub data Terms {
  budget: Size,       // the most corners that all the outlines may have together
  corner_cost: Size,  // how many pixels could be drawn in the time that an extra corner takes
}

pub data BudgetTooSmall { needed: Int }

// Returns the sprites' outlines, in their order.
pub fn choose_outlines(sprites: [Sprite], terms: Terms) -> List<Outline> {
  claim if succeeds { keeps_terms(sprites, result, terms) }

  // Four corners for each sprite are always enough.
  claim if terms.budget >= 4 * sprites.size { succeeds }

  // If any choice among the search's outlines, or worse ones, keeps the terms, there's a plan that
  // gains as much.
  claim every rival: List<Outline> {
    if keeps_terms(sprites, rival, terms)
        and (every i, outline in rival { is_on_offer(sprites[i].choices(), outline) }) {
      succeeds and plan_gain(sprites, rival, terms) <= plan_gain(sprites, result, terms)
    }
  }

  // That includes any choice among the convex outlines, whether or not dents are allowed.
  claim every rival: List<Outline> {
    if keeps_terms(sprites, rival, terms)
        and (every i, outline in rival {
          outlines.candidates(sprites[i].silhouette).has(outline)
        }) {
      succeeds and plan_gain(sprites, rival, terms) <= plan_gain(sprites, result, terms)
    }
  }

  // Any other outline needs dents to be allowed, and to be smaller than all of those that have no
  // more corners.
  claim if succeeds {
    every i, outline in result {
      convex = outlines.candidates(sprites[i].silhouette)
      convex.has(outline) or (sprites[i].allows_dents() and not is_on_offer(convex, outline))
    }
  }

  // A sprite takes more corners only if that leaves it strictly better off.
  claim if succeeds {
    every i, outline in result {
      every simpler in sprites[i].choices() {
        is_worth_more_corners(sprites[i], outline, simpler, terms.corner_cost)
      }
    }
  }

  // Each outline is safe to draw with, in every frame that was merged into its sprite.
  claim if succeeds {
    every i, outline in result {
      every frame: Mask {
        if sprites[i].covers(frame) {
          safety.is_safe_for(outline.corners, frame)
            or (sprites[i].allows_dents() and safety.is_safe_with_dents_for(outline.corners, frame))
        }
      }
    }
  }

  ladders = sprites.map(sprite => sprite.ladder(terms.corner_cost))
  needed = ladders.sum(ladder => ladder[0].corners.size)

  // Each outline of a rival plan has a rung that's as good.
  prove every rival: List<Outline> {
    if keeps_terms(sprites, rival, terms)
        and (every i, outline in rival { is_on_offer(sprites[i].choices(), outline) }) {
      are_matched(sprites, ladders, rival, terms.corner_cost)
    }
  }

  // So no rival fits a budget that's refused.
  prove every rival: List<Outline> {
    if are_matched(sprites, ladders, rival, terms.corner_cost) {
      needed <= rival.sum(outline => outline.corners.size)
    }
  } by {
    rungs_fit(sprites, ladders, rival, terms.corner_cost)
  }

  spare = Size.of(terms.budget - needed) else fail BudgetTooSmall { needed }

  menus = List.filled_by(sprites.size, i => sprites[i].menu(ladders[i], terms.corner_cost))
  shares = budget.share_out(menus, spare)

  var chosen = List<Outline>()
  for i, sprite in sprites {
    invariant chosen.size == i
    invariant every j, outline in chosen { outline == ladders[j][shares[j]] }
    invariant chosen.sum(outline => outline.corners.size)
      <= ladders[..i].sum(ladder => ladder[0].corners.size) + shares[..i].sum()

    outline = ladders[i][shares[i]]
    sprite.check_safety(outline)
    chosen.push(outline)
  }

  prove every i, outline in chosen {
    every simpler in sprites[i].choices() {
      is_worth_more_corners(sprites[i], outline, simpler, terms.corner_cost)
    }
  } by {
    lower_rungs_gain_less(sprites[i], ladders[i], menus[i], shares[i], terms.corner_cost)
  }

  proof gain_of_shares(sprites, ladders, menus, shares, chosen, terms)
  prove every rival: List<Outline> {
    if keeps_terms(sprites, rival, terms)
        and are_matched(sprites, ladders, rival, terms.corner_cost) {
      plan_gain(sprites, rival, terms) <= plan_gain(sprites, chosen, terms)
    }
  } by {
    rungs_fit(sprites, ladders, rival, terms.corner_cost)
    rungs_gain_no_less(sprites, ladders, menus, rival, terms)
    prove budget.is_allowed(menus, rungs_for(ladders, rival), spare)
  }

  chosen
}

// Allowing dents never lowers the gain, and never gets a budget refused.
pub proof fn dents_never_hurt(plain: [Sprite], dented: [Sprite], terms: Terms) {
  require are_alike(plain, dented)
  claim if choose_outlines(plain, terms) returns before {
    if choose_outlines(dented, terms) returns after {
      plan_gain(plain, before, terms) <= plan_gain(dented, after, terms)
    }
  }

  claim if choose_outlines(dented, terms) fails BudgetTooSmall(_) {
    if choose_outlines(plain, terms) returns _ { false }
  }

  // The plan without dents is a rival of the plan with them.
  if choose_outlines(plain, terms) returns rival {
    gains_are_alike(plain, dented, rival, terms)
    prove keeps_terms(dented, rival, terms)
    prove every i, outline in rival { outlines.candidates(dented[i].silhouette).has(outline) }
  }
}

// They're the same sprites, except that the first ones allow no dents.
pub spec fn are_alike(plain: [Sprite], dented: [Sprite]) -> Bool {
  plain.size == dented.size and every i, sprite in plain {
    sprite.mask is none
      and sprite.appearances == dented[i].appearances
      and sprite.silhouette == dented[i].silhouette
  }
}

fn Sprite.check_safety(self, outline: Outline) {
  if safety.is_safe(outline.corners, @silhouette) { return }
  if @mask is some(mask) and safety.is_safe_with_dents(outline.corners, mask) { return }
  panic("an outline is unsafe")
}

// One of the choices has no more corners than the outline, and no more area.
pub spec fn is_on_offer(choices: [Outline], outline: Outline) -> Bool {
  outlines.has_one_within(choices, outline.corners.size, outline.area)
}

// Each sprite has an outline that pays for its corners, and together they fit the budget.
pub spec fn keeps_terms(sprites: [Sprite], plan: [Outline], terms: Terms) -> Bool {
  plan.size == sprites.size
    and plan.sum(outline => outline.corners.size) <= terms.budget
    and every i, outline in plan { is_no_slower(sprites[i], outline, terms.corner_cost) }
}

// The sum of appearances × (area saved − cost of extra corners).
pub spec fn plan_gain(sprites: [Sprite], plan: [Outline], terms: Terms) -> Int {
  sprite = sprites.last() else return 0
  outline = plan.last() else return 0
  plan_gain(sprites[..sprites.size - 1], plan[..plan.size - 1], terms)
    + sprite.appearances * net_gain(sprite, outline, terms.corner_cost)
}

pub spec fn net_gain(sprite: Sprite, outline: Outline, corner_cost: Int) -> Int {
  area_saved(sprite, outline) - 2 * corner_cost * max(outline.corners.size - 4, 0)
}

pub spec fn is_worth_more_corners(
  sprite: Sprite,
  outline: Outline,
  simpler: Outline,
  corner_cost: Int,
) -> Bool {
  simpler.corners.size >= outline.corners.size
    or not is_no_slower(sprite, simpler, corner_cost)
    or sprite.appearances * net_gain(sprite, simpler, corner_cost)
      < sprite.appearances * net_gain(sprite, outline, corner_cost)
}

// The outline is no slower to draw than the plain rectangle.
pub spec fn is_no_slower(sprite: Sprite, outline: Outline, corner_cost: Int) -> Bool {
  saved = area_saved(sprite, outline)
  saved >= 0 and saved >= 2 * corner_cost * (outline.corners.size - 4)
}

// In half pixels, and measured from the outline's corners.
pub spec fn area_saved(sprite: Sprite, outline: Outline) -> Int {
  2 * sprite.silhouette.width * sprite.silhouette.rows.size - enclosed_area(outline.corners)
}

// What the outline saves at each appearance once its extra corners are paid for, or none if it
// doesn't cover them.
pub fn Sprite.net_saving(self, outline: Outline, corner_cost: Size) -> HalfPixels? {
  claim (result is not none) == is_no_slower(self, outline, corner_cost)
  claim if result is some(saving) { saving == net_gain(self, outline, corner_cost) }

  saved = @plain_area() - outline.area
  extra_corners = max(outline.corners.size - 4, 0)
  cost = 2 * i128(corner_cost) * extra_corners
  if cost <= saved { saved - Int(cost) } else { none }
}

// A sprite's best outline with its fewest corners, then with up to one more, two more, and so on.
type Ladder = List<Outline> where it.size >= 1

fn Sprite.ladder(self, corner_cost: Size) -> Ladder {
  claim result[0].corners.size <= 4
  claim every outline in result { @choices().has(outline) }
  claim every spare, outline in result {
    outline.corners.size <= result[0].corners.size + spare
      and is_no_slower(self, outline, corner_cost)
  }

  claim every outline in @choices() {
    if is_no_slower(self, outline, corner_cost) { is_matched(self, result, outline, corner_cost) }
  }

  claim every outline: Outline {
    if is_on_offer(@choices(), outline) and is_no_slower(self, outline, corner_cost) {
      is_matched(self, result, outline, corner_cost)
    }
  }

  found = @choices()
  var ladder = List<Outline>(), best_saving = 0
  for at, outline in found {
    invariant if ladder.size > 0 {
      every i in at..found.size {
        ladder[0].corners.size + ladder.size <= found[i].corners.size
      }
    }

    // Each outline so far that pays has a rung that's as good, for no more corners.
    invariant every i in 0..at {
      if is_no_slower(self, found[i], corner_cost) {
        is_matched(self, ladder, found[i], corner_cost)
      }
    }

    invariant if ladder.last() is some(top) { best_saving == net_gain(self, top, corner_cost) }

    saving = @net_saving(outline, corner_cost) else continue
    if not ladder.is_empty() {
      if saving <= best_saving { continue }
      ladder.grow_to(outline.corners.size - ladder[0].corners.size, ladder[ladder.size - 1])
    }

    ladder.push(outline)
    best_saving = saving
  }

  prove every outline: Outline {
    if is_on_offer(found, outline) and is_no_slower(self, outline, corner_cost) {
      is_matched(self, ladder, outline, corner_cost)
    }
  }

  ladder
}

fn Sprite.menu(self, ladder: Ladder, corner_cost: Size) -> Menu {
  claim is_menu_for(self, ladder, result, corner_cost)

  ladder.map(outline => {
    @appearances * (@net_saving(outline, corner_cost) else panic("a ladder's outlines all pay"))
  })
}
