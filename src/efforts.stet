// Says how hard the search for dented outlines tries on each kind of sprite.
import ./masks { Mask }
import ./resolutions

// Games can afford this many corners, so most of the time goes to them.
pub const few_corners = 12

// The simplest outlines have up to this many, and are quick to vary.
pub const simplest_corners = 5

// The defaults are for a sprite of medium size, in one piece. A round tries to better each outline
// from those with one corner more and one less.
pub data Effort {
  moves_for_few: Size = 200,   // how often each corner is moved, in an outline with few
  moves_for_more: Size = 20,   // the same, in an outline with more
  rounds: Size = 2,            // for the outlines with few corners
  simplest_rounds: Size = 0,   // further rounds, for just the simplest ones
  tries_routes: Bool = false,  // whether it also starts from each route that necks could take
}

pub fn for_sprite(mask: Mask, has_separate_pieces: Bool) -> Effort {
  // Tours can't move a neck, and moving corners seldom carries one around a piece.
  usual = if has_separate_pieces { Effort { rounds: 4, tries_routes: true } } else { Effort {} }

  match scale_of(mask) {
    // A corner has few places to go, and routes would gain too little for the time. But tours are a
    // poor guide to the simplest outlines.
    :tiny => Effort { ..usual, moves_for_few: 80, tries_routes: false, simplest_rounds: 10 }
    :medium => usual

    // The skin may be coarse, so corners have farther to go.
    :large => Effort { ..usual, moves_for_more: 100 }
  }
}

type Scale = tiny | medium | large

// On a sprite of up to this many pixels, the best outline hangs on how it meets the grid.
const tiny_area = 400

fn scale_of(mask: Mask) -> Scale {
  if max(mask.width, mask.rows.size) > resolutions.most_cells_across { return :large }
  if mask.width * mask.rows.size <= tiny_area { :tiny } else { :medium }
}
