import ./founders { first_album }

// Pinch's fourth and fifth folds are twins, and the others run straight across.
const inherited: Genes = first_album().creatures[1].genes.map(gene => gene.handed_down(1))

test "a mutation alters, adds or drops one fold or one pair of twins, and owns just what's new" {
  var rng = random.new(1)
  var kinds = Set<(Int, Int)>()
  for _ in 0..300 {
    mutated = mutate(inherited, edit rng)
    kept = mutated.filter(gene => gene.origin != :own)
    expect kept == inherited.filter(gene => mutated.has(gene))
    expect mutated.all(gene => mutated.any(other => other.fold == gene.fold.mirrored()))
    kinds.add((inherited.size - kept.size, mutated.size - kept.size))
  }

  // These count the folds that were lost, and those that are new.
  expect kinds == Set.of([(1, 1), (2, 2), (0, 1), (0, 2), (1, 0), (2, 0)])
}

test "a mutation never empties a list, or takes it past twelve" (seed: u8) {
  var rng = random.new(seed)
  expect mutate(inherited[..1], edit rng).size >= 1
  expect mutate(inherited + inherited, edit rng).size <= 12
}
