// Placing and scoring a challenge's entries.
import ../share/network { Network }
import ../share/shapes { same_shape }
import ../share/terms { Bonus }

pub data Submission { member_id: Text, network: Network }

pub data Placing {
  entry: Submission,
  place: Int,
  shape: Int,  // The position of the first entry that has this shape.
  has_bonus: Bool,
  score: Int,
}

// Returns a placing for each entry, in the same order.
pub fn judge(entries: [Submission], bonus: Bonus) -> List<Placing> {
  claim result.size == entries.size
  claim every i in 0..entries.size { is_right(result[i], entries, i, bonus) }

  List.filled_by(entries.size, i => placing_of(entries, i, bonus))
}

spec fn is_right(placing: Placing, entries: [Submission], i: Int, bonus: Int) -> Bool {
  require 0 <= i < entries.size

  network = entries[i].network
  is_alone = every j in 0..entries.size { j == i or not same_shape(network, entries[j].network) }
  placing.entry == entries[i]
    and placing.place
      == 1 + entries.count(other => other.network.link_count() > network.link_count())
    and placing.has_bonus == is_alone
    and placing.score == network.link_count() + (if is_alone { bonus } else { 0 })
    and 0 <= placing.shape <= i
    and same_shape(network, entries[placing.shape].network)
    and every j in 0..placing.shape { not same_shape(network, entries[j].network) }
}

fn placing_of(entries: [Submission], i: Int, bonus: Bonus) -> Placing {
  require 0 <= i < entries.size
  claim is_right(result, entries, i, bonus)

  entry = entries[i]
  links = entry.network.link_count()
  twin = first_twin(entries, i)
  proof shapes.is_own_shape(entry.network)
  Placing {
    entry,
    place: 1 + entries.count(other => other.network.link_count() > links),
    shape: min(i, twin else i),
    has_bonus: twin is none,
    score: if twin is none { links + bonus } else { links },
  }
}

// The position of the first other entry that has the same shape as the one at `i`.
fn first_twin(entries: [Submission], i: Int) -> Int? {
  require 0 <= i < entries.size
  claim if result is some(j) {
    0 <= j < entries.size and j != i and same_shape(entries[i].network, entries[j].network)
  }

  claim every j in 0..(result else entries.size) {
    j == i or not same_shape(entries[i].network, entries[j].network)
  }

  for j, other in entries {
    if j != i and shapes.find_renumbering(entries[i].network, other.network) is not none {
      return j
    }
  }

  none
}

// ## What members would call unfair

pub proof fn a_copy_never_earns_the_bonus(
  entries: [Submission],
  bonus: Bonus,
  original: Size,
  imitation: Size,
  numbers: List<Int>,
) {
  require original < entries.size and imitation < entries.size and original != imitation
  require shapes.is_renumbering(entries[original].network, entries[imitation].network, numbers)
  claim not judge(entries, bonus)[imitation].has_bonus
  claim not judge(entries, bonus)[original].has_bonus

  shapes.is_mutual(entries[original].network, entries[imitation].network)
}

pub proof fn more_links_always_place_higher(entries: [Submission], bonus: Bonus, a: Size, b: Size) {
  require a < entries.size and b < entries.size
  require entries[a].network.link_count() > entries[b].network.link_count()
  claim judge(entries, bonus)[a].place < judge(entries, bonus)[b].place
}

pub proof fn only_the_same_shapes_are_grouped(
  entries: [Submission],
  bonus: Bonus,
  a: Size,
  b: Size,
) {
  require a < entries.size and b < entries.size
  claim (judge(entries, bonus)[a].shape == judge(entries, bonus)[b].shape)
    == same_shape(entries[a].network, entries[b].network)

  (first, second) = (entries[a].network, entries[b].network)
  like_first = entries[judge(entries, bonus)[a].shape].network
  like_second = entries[judge(entries, bonus)[b].shape].network
  shapes.is_mutual(first, second)
  shapes.is_mutual(second, like_second)
  shapes.carries_over(first, like_second, second)
  shapes.carries_over(first, second, like_second)
  shapes.carries_over(second, first, like_first)
}
