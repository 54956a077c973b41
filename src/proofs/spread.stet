// Why a variance needs only its latest period: the periods that it skips add nothing.
part of spread

proof fn earlier_periods_are_unchanged(pieces: [Piece], piece: Piece, tick: Length, until: Int) {
  require until <= piece.start
  claim variance_before(pieces + [piece], tick, until) == variance_before(pieces, tick, until)

  if until >= tick {
    earlier_periods_are_unchanged(pieces, piece, tick, until - tick)
  }
}

proof fn empty_periods_add_nothing(pieces: [Piece], tick: Length, from: Int, to: Int) {
  require 0 <= from <= to, from % tick == 0, to % tick == 0
  require every piece in pieces { piece.end <= from }
  claim variance_before(pieces, tick, to) == variance_before(pieces, tick, from)

  if from < to { empty_periods_add_nothing(pieces, tick, from, to - tick) }
}

proof fn full_periods_add_nothing(pieces: [Piece], last: Piece, tick: Length, from: Int, to: Int) {
  require last.start <= from <= to <= last.end, from % tick == 0, to % tick == 0
  require every piece in pieces { piece.end <= from }
  claim variance_before(pieces + [last], tick, to) == variance_before(pieces + [last], tick, from)

  if from < to {
    full_periods_add_nothing(pieces, last, tick, from, to - tick)
  }
}
