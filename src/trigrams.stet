// Finds a key in a text. With an index, thousands of keys don't each have to read all of it.
// extra/multi_search isn't proved to find matches that overlap, and the rule on releases needs
// that.

// Where each run of three bytes starts, in order.
pub type Index { starts: Map<u32, List<Size>> }

pub fn Index.new(text: [u8]) -> Index {
  claim result.is_of(text)

  var starts = Map<u32, List<Size>>()
  for at in 0..text.size - 2 {
    invariant every done in 0..at { is_listed(done, text, starts) }

    starts.get_or_insert(trigram(text, at), []).push(at)
  }

  Index { starts }
}

pub spec fn Index.is_of(self, text: [u8]) -> Bool {
  every at in 0..text.size - 2 { is_listed(at, text, @starts) }
}

spec fn is_listed(at: Int, text: [u8], starts: Map<u32, List<Size>>) -> Bool {
  0 <= at < text.size - 2 and starts.get(trigram(text, at)) is some(listed) and listed.has(at)
}

fn trigram(text: [u8], at: Size) -> u32 {
  (u32(text[at]) << 16) | (u32(text[at + 1]) << 8) | u32(text[at + 2])
}

// Gives every position where the key starts, in order, even where two places overlap.
pub fn find(key: [u8], text: [u8], index: Index?) -> List<Size> {
  proved require key.size > 0, index is not some(given) or given.is_of(text)
  claim are_the_starts(result, key, text)

  if key.size >= 3 and index is some(given) { given.find(key, text) } else { scan(key, text) }
}

spec fn are_the_starts(found: [Size], key: [u8], text: [u8]) -> Bool {
  (every at in found { appears_at(text, key, at) })
    and (every at: Size {
      if appears_at(text, key, at) { found.has(at) }
    })
}

fn scan(key: [u8], text: [u8]) -> List<Size> {
  proved require key.size > 0
  claim are_the_starts(result, key, text)

  var found = List<Size>(), from = 0
  while text[from..].find_bytes(key) is some(distance) {
    invariant every at: Size {
      if at < from and appears_at(text, key, at) { found.has(at) }
    }

    found.push(from + distance)
    from += distance + 1
  }

  found
}

// Tries only the places that have the key's rarest three bytes.
fn Index.find(self, key: [u8], text: [u8]) -> List<Size> {
  proved require key.size >= 3, @is_of(text)
  claim are_the_starts(result, key, text)

  offset = @rarest(key)
  prove every at: Size {
    if appears_at(text, key, at) {
      is_listed(at + offset, text, @starts) and trigram(text, at + offset) == trigram(key, offset)
    }
  }

  listed = @starts.get(trigram(key, offset)) else return []
  var found = List<Size>()
  for done, at in listed {
    invariant every start: Size {
      if appears_at(text, key, start) and listed[..done].has(start + offset) { found.has(start) }
    }

    if offset <= at <= text.size and text[at - offset..].starts_with(key) {
      found.push(at - offset)
    }
  }

  found
}

// It stops at any three that are too rare to be worth improving on, since a key may be very long.
fn Index.rarest(self, key: [u8]) -> Size {
  proved require key.size >= 3
  claim result < key.size - 2

  var best: Size = 0, fewest = Int.max_value()
  for offset in 0..key.size - 2 {
    times = @starts.get(trigram(key, offset))?.size else 0
    if times < fewest { (best, fewest) = (offset, times) }
    if fewest <= 4 { break }
  }

  best
}
