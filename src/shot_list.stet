// What the stylist asks for: her shots, the tables that they're on, and which of them can be cut.
part proofs/shot_list

import ./exact { exact, Exact }
import ./fraction { Fraction }

pub type Spares = Int where 0 <= it <= 1_000

// What's shown of one food. Each spare is the same amount again. If it's reused, the photograph's
// food comes back for later tables, but its spares don't.
pub data Shot { amount: Fraction, spares: Spares, is_reused: Bool = false }

pub const max_tables = 20

pub type TableNumber = Int where 1 <= it <= max_tables

// Shots are found by their foods' positions in the recipe.
pub data Table { number: TableNumber, shots: Map<Size, Shot> = Map() }

// ## Amounts

// What a shot and its spares come to.
pub spec fn on_table(shot: Shot?) -> Exact {
  shown = shot else return Exact { top: 0, bottom: 1 }
  Exact { top: shown.amount.top * (1 + shown.spares), bottom: shown.amount.bottom }
}

pub fn Shot.for_spares(self) -> Fraction { @amount.times(fraction.whole(@spares)) }

pub fn Shot.with_spares(self) -> Fraction {
  claim if succeeds { exact(result).equals(on_table(self)) }

  @amount.times(fraction.whole(1 + @spares))
}

// ## Cutting

// Whether a shot and its spares can each be whole items and one piece, out of their total rounded
// up. The items that aren't shown whole have to give all the pieces, at so many from each.
pub spec fn can_be_cut(shot: Shot) -> Bool {
  count = 1 + shot.spares
  shown_whole = count * (shot.amount.top / shot.amount.bottom)
  to_cut = on_table(shot).top.ceil_div(on_table(shot).bottom) - shown_whole
  piece = shot.amount.top % shot.amount.bottom
  piece == 0 or any per_item: Int {
    per_item * piece <= shot.amount.bottom and count <= per_item * to_cut
  }
}

// For a counted food. An item gives only so many pieces, and what remains of it is scrap.
pub fn Shot.needs_scraps(self) -> Bool {
  claim result == not can_be_cut(self)

  count = 1 + @spares
  piece = @amount.top % @amount.bottom
  if piece == 0 { return false }

  per_item = @amount.bottom / piece
  to_cut = (i128(count) * piece + @amount.bottom - 1) / @amount.bottom  // The pieces, rounded up.
  proof most_pieces_decide(self, per_item, to_cut)
  per_item * to_cut < count
}
