// What the rows of a comparison have to say.
part of comparison

spec fn Masks.holdings(self) -> [List<Span>] {
  match self {
    :short(masks) => masks.holdings
    :any_length(masks) => masks.holdings
  }
}

spec fn Cells.barcodes(self) -> [List<u8>] {
  match self {
    :ordinary(_, barcodes) => texts_of(barcodes)
    :other(_, barcodes) => barcodes.map(barcode => barcode.bytes)
  }
}

spec fn texts_of(barcodes: [Cell]) -> [List<u8>] { barcodes.map(cell => cell.bytes[..cell.size]) }

spec fn Cells.opening(self) -> [u8] {
  match self {
    :ordinary(name, _) => name
    :other(name, _) => name + ","
  }
}

// What the rows are about. `opening` is the title's cell and its comma.
spec data Subject { opening: List<u8>, barcodes: List<List<u8>>, holdings: List<List<Span>> }

spec fn Comparison.subject(self) -> Subject {
  Subject { opening: @cells.opening(), barcodes: @cells.barcodes(), holdings: @masks.holdings() }
}

// The rows in which the first volume is one of `start..end`.
spec fn Subject.rows(self, start: Int, end: Int) -> [u8] {
  decreases end - start

  if end <= start { return [] }
  @rows(start, end - 1) + @rows_of(end - 1, @holdings.size)
}

// The rows for a volume and each later one, up to `end`, that shares an issue with it.
spec fn Subject.rows_of(self, volume: Int, end: Int) -> [u8] {
  decreases end - volume

  if end <= volume + 1 { return [] }
  earlier = @rows_of(volume, end - 1)
  if shared_by(@holdings, volume, end - 1) > 0 { earlier + @row(volume, end - 1) } else { earlier }
}

spec fn Subject.row(self, volume: Int, other: Int) -> [u8] {
  opaque
  (own, theirs) = (@holdings.get(volume) else [], @holdings.get(other) else [])
  row_text(
    @opening + (@barcodes.get(volume) else []),
    overlap.relation_between(own, theirs).name,
    @barcodes.get(other) else [],
    shared_by(@holdings, volume, other),
    issues_in(own),
    issues_in(theirs),
  )
}

spec fn row_text(
  opening: [u8],
  relation: [u8],
  other: [u8],
  shared: Int,
  size: Int,
  other_size: Int,
) -> [u8] {
  opening
    + ","
    + relation
    + ","
    + other
    + ","
    + signed_decimal(shared)
    + ","
    + signed_decimal(size)
    + ","
    + signed_decimal(other_size)
    + "\n"
}

proof fn skips_unshared(subject: Subject, volume: Int, from: Int, to: Int) {
  require from <= to,
    every other in from..to {
      other <= volume or shared_by(subject.holdings, volume, other) == 0
    }

  claim subject.rows_of(volume, to) == subject.rows_of(volume, from)
}

// Whether they start at 0, follow one another, and stop at `end`.
spec fn are_end_to_end(stretches: [Stretch], end: Int) -> Bool {
  (stretches.last()?.end else 0) == end and every at, stretch in stretches {
    stretch.start == (if at == 0 { 0 } else { stretches[at - 1].end })
      and stretch.start < stretch.end
  }
}

spec fn Cells.are_for(self, title: Title) -> Bool {
  @barcodes().size == title.volumes.size and every at, bound in title.volumes {
    @barcodes()[at]
        == if self is :ordinary(_, _) { bound.barcode } else { barcode_text(bound).bytes }
      and (self is :other(_, _) or bound.has_simple_barcode)
  }
}

spec fn Pair.is_in(self, holdings: [List<Span>]) -> Bool {
  @volume < @other < holdings.size
    and @shared == shared_by(holdings, @volume, @other)
    and @size == issues_in(holdings[@volume])
    and @other_size == issues_in(holdings[@other])
    and are_apart(holdings[@volume])
    and are_apart(holdings[@other])
}

spec fn Pair.text(self, subject: Subject) -> [u8] {
  row_text(
    subject.opening + (subject.barcodes.get(@volume) else []),
    @relation().name,
    subject.barcodes.get(@other) else [],
    @shared,
    @size,
    @other_size,
  )
}

spec fn text_of(pairs: [Pair], subject: Subject) -> [u8] {
  pairs.flat_map(pair => pair.text(subject))
}

// A pair's row is the next one, if no volume from `from` up to its other has one.
proof fn is_next_row(subject: Subject, pair: Pair, from: Int) {
  require pair.is_in(subject.holdings), pair.shared > 0, from <= pair.other
  require every other in from..pair.other {
    other <= pair.volume or shared_by(subject.holdings, pair.volume, other) == 0
  }

  claim subject.rows_of(pair.volume, pair.other + 1)
    == subject.rows_of(pair.volume, from) + pair.text(subject)

  skips_unshared(subject, pair.volume, from, pair.other)
  overlap.counts_give_relation(subject.holdings[pair.volume], subject.holdings[pair.other])
}

spec fn are_endings(words: [u64], size: Int) -> Bool {
  every other_size, word in words {
    spells(word, "," + signed_decimal(size) + "," + signed_decimal(other_size) + "\n")
  }
}
