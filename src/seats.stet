// Limits the scoreboards. Each holds a seat, and the server has fewer seats than places, so the
// rest are left for operators.

const kept_places = 16

pub shared port Seats = Gallery { take_seat, release }

// A seat is given back when it's dropped, however its connection ends.
pub unique type Seat { id: Int } cleanup Seats.release(id)

// A cleanup may run twice, so seats have ids and aren't just counted.
pub type Gallery { places: Size, taken: Set<Int> = Set(), next_id: Int = 0 }
  // Operators are always left 16 places, or else half of them.
  claim @places - @taken.size >= 16 or @taken.size * 2 <= @places
  claim every id in @taken { id < @next_id }

pub fn new(places: Size) -> Gallery { Gallery { places } }

fn seat_count(places: Size) -> Size {
  if places < 2 * kept_places { places / 2 } else { places - kept_places }
}

fn Gallery.take_seat(edit self) -> Seat? {
  // A seat is only refused if one more would leave the operators too little.
  claim if result is none {
    @places - (@taken.size + 1) < 16 and (@taken.size + 1) * 2 > @places
  }

  // Each seat that's handed out is counted.
  claim @taken.size == old @taken.size + if result is none { 0 } else { 1 }

  if @taken.size >= seat_count(@places) { return none }
  id = @next_id
  @next_id += 1
  @taken.add(id)
  Seat { id }
}

fn Gallery.release(edit self, id: Int) {
  // That seat is freed, and no other.
  claim every other: Int {
    @taken.has(other) == (other != id and (old @taken).has(other))
  }

  @taken.swap_remove(id)
}
