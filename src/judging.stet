// Placing and scoring a challenge's entries.
import ../share/network { Network }
import ../share/shapes { same_shape }
import ../share/terms { Bonus }

pub data Submission { member_id: Text, network: Network }

pub data Placing {
  entry: Submission,
  place: Int,
  shape: Int,  // The position of the first entry that has this shape.
  has_bonus: Bool,
  score: Int,
}

// Returns a placing for each entry, in the same order.
pub fn judge(entries: [Submission], bonus: Bonus) -> List<Placing> {
  claim result.size == entries.size
  claim every i in 0..entries.size { is_right(result[i], entries, i, bonus) }

  firsts = shapes.group(entries.map(entry => entry.network))
  List.filled_by(entries.size, i => placing_of(entries, firsts, i, bonus))
}

spec fn is_right(placing: Placing, entries: [Submission], i: Int, bonus: Int) -> Bool {
  require 0 <= i < entries.size

  network = entries[i].network
  is_alone = every j in 0..entries.size { j == i or not same_shape(network, entries[j].network) }
  placing.entry == entries[i]
    and placing.place
      == 1 + entries.count(other => other.network.link_count() > network.link_count())
    and placing.has_bonus == is_alone
    and placing.score == network.link_count() + (if is_alone { bonus } else { 0 })
    and 0 <= placing.shape <= i
    and same_shape(network, entries[placing.shape].network)
    and every j in 0..placing.shape { not same_shape(network, entries[j].network) }
}

// `firsts` has, for each entry, the position of the first one with its shape.
fn placing_of(entries: [Submission], firsts: [Int], i: Int, bonus: Bonus) -> Placing {
  proved require 0 <= i < entries.size == firsts.size
  proved require every j in 0..entries.size {
    shapes.is_first_like(entries.map(entry => entry.network), j, firsts[j])
  }

  claim is_right(result, entries, i, bonus)

  entry = entries[i]
  links = entry.network.link_count()
  has_bonus = is_only(firsts, i)
  prove every j in 0..entries.size {
    (firsts[i] == firsts[j]) == same_shape(entry.network, entries[j].network)
  } by {
    shapes.share_a_first(entries.map(it => it.network), i, firsts[i], j, firsts[j])
  }

  Placing {
    entry,
    place: 1 + entries.count(other => other.network.link_count() > links),
    shape: firsts[i],
    has_bonus,
    score: if has_bonus { links + bonus } else { links },
  }
}

// Whether no other position has the same number as `i` does.
fn is_only(numbers: [Int], i: Int) -> Bool {
  require 0 <= i < numbers.size

  for j, number in numbers {
    if j != i and number == numbers[i] { return false }
  }

  true
}

// ## What members would call unfair

pub proof fn a_copy_never_earns_the_bonus(
  entries: [Submission],
  bonus: Bonus,
  original: Size,
  imitation: Size,
  numbers: List<Int>,
) {
  require original < entries.size and imitation < entries.size and original != imitation
  require shapes.is_renumbering(entries[original].network, entries[imitation].network, numbers)
  claim not judge(entries, bonus)[imitation].has_bonus
  claim not judge(entries, bonus)[original].has_bonus

  shapes.is_mutual(entries[original].network, entries[imitation].network)
}

pub proof fn renumbering_gains_nothing(
  entries: [Submission],
  bonus: Bonus,
  a: Size,
  b: Size,
  numbers: List<Int>,
) {
  require a < entries.size and b < entries.size
  require shapes.is_renumbering(entries[a].network, entries[b].network, numbers)
  claim judge(entries, bonus)[a].place == judge(entries, bonus)[b].place
  claim judge(entries, bonus)[a].score == judge(entries, bonus)[b].score

  shapes.keeps_link_count(entries[a].network, entries[b].network, numbers)
  shapes.is_mutual(entries[a].network, entries[b].network)
}

pub proof fn more_links_always_place_higher(entries: [Submission], bonus: Bonus, a: Size, b: Size) {
  require a < entries.size and b < entries.size
  require entries[a].network.link_count() > entries[b].network.link_count()
  claim judge(entries, bonus)[a].place < judge(entries, bonus)[b].place
}

pub proof fn only_the_same_shapes_are_grouped(
  entries: [Submission],
  bonus: Bonus,
  a: Size,
  b: Size,
) {
  require a < entries.size and b < entries.size
  claim (judge(entries, bonus)[a].shape == judge(entries, bonus)[b].shape)
    == same_shape(entries[a].network, entries[b].network)

  placings = judge(entries, bonus)
  shapes.share_a_first(entries.map(it => it.network), a, placings[a].shape, b, placings[b].shape)
}
