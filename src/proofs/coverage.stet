// The terms that only the search for gaps inside logs uses.
part of coverage

// Each slot is empty, or has the longest silence of a span that had begun by `time`.
spec fn holds_only_begun(open: MinTree, spans: [Span], time: Int) -> Bool {
  open.slots().size >= spans.size and every slot, number in open.slots() {
    number == min_tree.empty
      or slot < spans.size and spans[slot].first <= time and number == spans[slot].longest_silence()
  }
}

// The span has its longest silence in its slot, unless it ended before `time`.
spec fn is_held(open: MinTree, spans: [Span], slot: Int, time: Int) -> Bool {
  0 <= slot < min(spans.size, open.slots().size)
    and (spans[slot].last < time or open.slots()[slot] == spans[slot].longest_silence())
}
