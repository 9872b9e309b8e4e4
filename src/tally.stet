// Counts by invoice line, where a line's number may be unknown on either side.
import ./books { InvoiceLine }

pub data LineId { invoice: Str, shop: Str, title: Str, line: InvoiceLine? }

// Numbers only tell two lines apart if both have one.
pub fn could_be_one(a: LineId, b: LineId) -> Bool {
  a.invoice == b.invoice
    and a.shop == b.shop
    and a.title == b.title
    and (a.line is none or b.line is none or a.line == b.line)
}

// `by_title` has the same counts as `by_line`, with the line numbers left out.
pub type Tally { by_line: Map<LineId, Size>, by_title: Map<LineId, Size> }

pub fn Tally.new() -> Tally {
  claim every id: LineId { result.added(id) == 0 }

  Tally { by_line: Map(), by_title: Map() }
}

pub fn Tally.add(edit self, id: LineId, count: Size) {
  from id

  claim every other: LineId {
    @added(other) == (old self).added(other) + if could_be_one(id, other) { count } else { 0 }
  }

  @by_line.get_or_insert(id, 0) += count
  @by_title.get_or_insert(LineId { ..id, line: none }, 0) += count
}

// All that was added for lines that could be this one.
pub spec fn Tally.added(self, id: LineId) -> Int {
  if id.line is none { return @by_title.get(id) else 0 }
  (@by_line.get(id) else 0) + (@by_line.get(LineId { ..id, line: none }) else 0)
}

pub fn Tally.total(self, id: LineId) -> Size {
  claim result == @added(id)

  if id.line is none { return @by_title.get(id) else 0 }
  (@by_line.get(id) else 0) + (@by_line.get(LineId { ..id, line: none }) else 0)
}
