// A count for each object, kept as binary digits, so that one operation on a word counts for 64.
import bitset { BitSet }

// The set at position k has the objects whose count includes 2 to the power of k.
pub type Counts { digits: List<BitSet> = [] }

pub fn Counts.new() -> Counts { Counts {} }

// Adds one for each of these objects.
pub fn Counts.add(edit self, objects: BitSet) {
  var carry = copy objects
  for edit digit in @digits {
    if carry.is_empty() { return }
    digit.toggle_all(carry)
    carry.remove_all(digit)
  }

  if not carry.is_empty() { @digits.push(carry) }
}

// Keeps just those of the objects that have the highest count among them.
pub fn Counts.keep_highest(self, edit objects: BitSet) {
  claim every object: Int {
    if objects.has(object) { (old objects).has(object) }
  }

  claim (any object: Int { objects.has(object) }) == any object: Int { (old objects).has(object) }

  for digit in reverse @digits {
    if objects.has_any(digit) { objects.retain_all(digit) }
  }
}

test "it keeps the objects that are in the most sets" (sets: List<List<u8>>, among: List<u8>) {
  var counts = Counts(), kept = BitSet.of(among.map(object => Size(object)))
  for set in sets { counts.add(BitSet.of(set.map(object => Size(object)))) }
  counts.keep_highest(edit kept)

  highest = among.map(object => sets.count(set => set.has(object))).max()
  for object in 0..256 {
    is_highest = sets.count(set => set.has(u8(object))) == highest
    expect kept.has(object) == (among.has(u8(object)) and is_highest)
  }
}
