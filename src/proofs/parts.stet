// What the steps of `read` know about the pieces that they pass to each other.
part of parts

spec fn has_text(piece: [u8]) -> Bool {
  any byte in piece { not is_mark(byte) }
}

spec fn all_have_text(pieces: [Text]) -> Bool {
  every piece in pieces { has_text(piece) }
}

spec fn are_pieces_of(pieces: [Text], word: [u8]) -> Bool {
  pieces.join("") == word
    and pieces.size == count_marks(word) + 1
    and every at in 0..pieces.size { is_one_piece(pieces[at], at > 0) }
}

spec fn joined(words: [Pieces]) -> [[u8]] { words.map(word => word.join("")) }

spec fn are_divided(words: [Pieces]) -> Bool {
  every word in words {
    word.size > 0 and every at in 0..word.size { is_one_piece(word[at], at > 0) }
  }
}
