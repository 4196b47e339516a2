import ./network { from_bits }
import ./terms { terms_with }

// A loop's highlight isn't proved, as a pattern's and the cap's are.
test "a loop's highlight has a link from each of its points to the next, and no other" (
  ticks: u32,
  length: terms.LoopLength,
) {
  (chosen, network) = (terms_with(8, forbidden: [length]), from_bits(8, each(ticks, ~ticks)))
  some(:forbidden_loop(points)) = objections.find(chosen, network) else return
  shown = of(:forbidden_loop(points), chosen, network)
  expect shown.points == points and shown.links.size == length
  for i in 0..length { expect shown.has_link(points[i], points[(i + 1) % length]) }
}
