// Why readings and events can't change an exact load.
part of exact_load

// Cutting a stretch in two changes nothing, to the last bit. Only the prover runs this.
pub fn pieces_do_not_matter(load: ExactLoad, cut: Nanos, end: Nanos, runnable: Size) -> Bool {
  proved require load.now <= cut <= end
  claim result

  var at_once = copy load, in_pieces = copy load
  at_once.advance(end, runnable)
  in_pieces.advance(cut, runnable)
  in_pieces.advance(end, runnable)
  at_once == in_pieces
}
