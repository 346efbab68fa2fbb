// Records can only be parsed forward. So a step back lists them once, from a restart, and the steps
// that follow use the list.
must only panic explicitly

import ./block { Block, Entry }
import ./block_layout { gap_is_known, is_gap, key_before, record_follows }
import ./read_error { ReadError }

// A record's tail is the part of its key that the next key doesn't share. Tails are kept end to
// end, so each runs up to the next step's `tail_start`.
data Step { entry: Entry, tail_start: Size }

// The records from a restart up to some gap in a block, and the bytes that bring their keys back.
// Each of those was copied from the block once, so there are never more than the block has.
pub type Trail {
  steps: List<Step> = [],
  tails: List<u8> = [],
  key: List<u8> = [],  // where `retrace` puts each key together
}
  claim are_in_order(@steps, @tails.size)

spec fn are_in_order(steps: [Step], tails_size: Int) -> Bool {
  every n in 0..steps.size {
    steps[n].tail_start <= tails_size and (n == 0 or steps[n - 1].tail_start <= steps[n].tail_start)
  }
}

pub spec fn Trail.is_within(self, block: Block) -> Bool {
  every step in @steps { step.entry.end <= block.records_size }
}

// Whether it lists the records just before a gap, and the last one's tail begins at byte `kept`.
pub spec fn Trail.leads_to(self, block: Block, gap: Int, kept: Int) -> Bool {
  last = @steps.last() else return true
  lists(@steps, @tails, block, gap) and is_tail(@tails[last.tail_start..], block, gap, kept)
}

spec fn lists(steps: [Step], tails: [u8], block: Block, gap: Int) -> Bool {
  first = gap - steps.size
  are_in_order(steps, tails.size)
    and (every n in 0..steps.size { block.has_entry(first + n, steps[n].entry) })
    and (every n in 1..steps.size {
      tail = tails[steps[n - 1].tail_start..steps[n].tail_start]
      is_tail(tail, block, first + n, steps[n].entry.shared)
    })
}

// Whether the key before a gap is its first `kept` bytes, and then `tail`.
spec fn is_tail(tail: [u8], block: Block, gap: Int, kept: Int) -> Bool {
  key = key_before(block.stored(), gap)
  0 <= kept <= key.size and tail == key[kept..]
}

pub fn Trail.new() -> Trail { Trail {} }
pub fn Trail.is_empty(self) -> Bool { @steps.is_empty() }
pub fn Trail.clear(edit self) { @steps.clear() }

// Lists the records from the last restart before `position` up to it. The last one's tail is its
// whole key. A failure leaves it empty, since a step would trust a part of a trail.
pub fn Trail.retrace(edit self, block: Block, position: Size) fails ReadError {
  require position > 0

  spec is_at_gap = block.is_sound() and is_gap(block.stored(), position)
  claim @is_empty() == fails and @is_within(block)
  claim if is_at_gap { succeeds and @leads_to(block, block.gap_at(position), 0) }

  var steps = @steps.take(), at = block.restart_before(position)
  steps.clear()
  @tails.clear()
  @key.clear()
  while at < position {
    invariant at <= position and (at < position or not steps.is_empty())
    invariant if is_at_gap {
      is_gap(block.stored(), at) and lists(steps, @tails, block, block.gap_at(at))
    }

    invariant if steps.last() is some(last) {
      last.tail_start == @tails.size
        and if is_at_gap { @key == key_before(block.stored(), block.gap_at(at)) }
    } else {
      if is_at_gap { block_layout.can_begin_at(block.stored(), at) }
    }

    // Records end only at gaps, so none of them runs past `position`.
    proof if is_at_gap {
      (n, gap) = (block.gap_at(at), block.gap_at(position))
      if gap < n { block_layout.starts_rise(block.stored(), gap, n) }
      if n + 1 < gap { block_layout.starts_rise(block.stored(), n + 1, gap) }
      gap_is_known(block.bytes, n + 1)
      record_follows(block.bytes, n)
    }

    entry = block.entry_at(at)
    if entry.shared > @key.size or entry.end > position { fail :damaged(block.offset) }

    @tails.extend(@key[entry.shared..])
    steps.push(Step { entry, tail_start: @tails.size })
    @key.truncate(entry.shared)
    @key.extend(block.suffix(entry))
    at = entry.end
  }

  @tails.extend(@key)
  @steps = steps
}

// Removes the last record and returns it, and appends its tail to `key`.
pub fn Trail.pop(edit self, edit key: List<u8>) -> Entry {
  require not @is_empty()

  step = @steps.pop() else never
  key.extend(@tails[step.tail_start..])
  @tails.truncate(step.tail_start)
  step.entry
}
