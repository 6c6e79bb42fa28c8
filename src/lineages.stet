// The events that changed each item: it was given, traded, crafted into another, used up or
// revoked.
//
// A product shares one list of these, its lineage, with its most valuable ingredient. What changes
// an item changes all that's in it, so while an item lasts, every new entry in its lineage is about
// it too. Any other ingredient is worth at most half of the product. So however deep a coin is,
// it's inside at most 63 lineages.

// After `event`, the lineage's outermost item is inside an item of another lineage, or of none.
data Change { event: Int, inside: Size? }

// Some coins were in an item of this lineage from event `first`, and before event `until`.
pub data Span { lineage: Size, first: Int, until: Int }

pub type Lineages { changes: List<List<Change>> }

pub fn Lineages.new() -> Lineages { Lineages { changes: [] } }

// Returns the lineage of an item that has no ingredients.
pub fn Lineages.start(edit self) -> Size {
  @changes.push([])
  @changes.size - 1
}

// `product` is the lineage of what the item was crafted into, if that's the change.
pub fn Lineages.add_change(edit self, lineage: Size, event: Int, product: Size?) {
  @changes[lineage].push(Change { event, inside: if product == lineage { none } else { product } })
}

// Returns the events within these spans that changed their items, or what those were inside.
pub fn Lineages.events_during(self, take spans: List<Span>) -> List<Int> {
  var events = List<Int>()

  // Each round goes out by one lineage, and reads a change once, however many spans overlap it.
  while not spans.is_empty() {
    spans.sort_by_int(span => span.first)
    var outer = List<Span>(), read_until = Map<Size, Int>()
    for span in spans {
      edit done = read_until.get_or_insert(span.lineage, 0)
      unread = Span { ..span, first: max(span.first, done) }
      done = max(done, span.until)
      if unread.first < unread.until { @read(unread, edit events, edit outer) }
    }

    spans = outer
  }

  events
}

// Adds the events of one span, and the spans that its coins spent inside other lineages.
fn Lineages.read(self, span: Span, edit events: List<Int>, edit outer: List<Span>) {
  changes = @changes[span.lineage]

  // Start from the change before the span, since that may have put the item inside another.
  before = changes.partition_point(change => change.event < span.first) - 1
  for at in max(before, 0)..changes.size {
    Change { event, inside } = changes[at]
    if event >= span.until { break }
    if event >= span.first { events.push(event) }
    if inside is some(lineage) {
      left = changes.get(at + 1)?.event else span.until
      outer.push(Span { lineage, first: max(span.first, event + 1), until: min(span.until, left) })
    }
  }
}
