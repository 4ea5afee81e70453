part of shot_list

// If a shot can be cut at all, it can be cut by taking as many pieces from each item as will fit.
proof fn most_pieces_decide(shot: Shot, most: Int, to_cut: Int) {
  spec top = shot.amount.top
  spec bottom = shot.amount.bottom
  spec count = 1 + shot.spares
  spec piece = top % bottom

  require piece > 0, most == bottom / piece, to_cut == (count * piece + bottom - 1) / bottom

  claim can_be_cut(shot) == (count <= most * to_cut)

  spec shown_whole = count * (top / bottom)
  prove on_table(shot).top.ceil_div(bottom) == shown_whole + to_cut
  prove every per_item: Int {
    if per_item * piece <= bottom { per_item * to_cut <= most * to_cut }
  }
}
