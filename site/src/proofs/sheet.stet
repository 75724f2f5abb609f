part of sheet

// How many seams there are to cross, on some way from each scrap to the first.
const distances: List<Size> = measure_distances()

fn measure_distances() -> List<Size> {
  var found: List<Size> = List.filled_by(scrap_count, i => if i == 0 { 0 } else { scrap_count })
  while found.has(scrap_count) {
    for seam in seams {
      found[seam.first] = min(found[seam.first], found[seam.second] + 1)
      found[seam.second] = min(found[seam.second], found[seam.first] + 1)
    }
  }

  found
}

fn leads_nearer(seam: Seam, from: Int) -> Bool {
  (seam.first == from and distances[seam.second] < distances[from])
    or (seam.second == from and distances[seam.first] < distances[from])
}

fn all_lead_to_first() -> Bool {
  claim if result {
    every from in 1..scrap_count {
      any seam in seams { leads_nearer(seam, from) }
    }
  }

  for from in 1..scrap_count {
    if not seams.any(seam => leads_nearer(seam, from)) { return false }
  }

  true
}

const is_connected: Bool = distances.size == scrap_count and all_lead_to_first()

proof fn goes_with_first(is_taken: [Bool], from: ScrapIndex) {
  require is_taken.size == scrap_count
  require every seam in seams { is_taken[seam.first] == is_taken[seam.second] }
  decreases distances[from]
  claim is_taken[from] == is_taken[0]

  prove is_connected

  if from == 0 { return }
  prove any seam in seams { leads_nearer(seam, from) }
  prove every seam in seams {
    if leads_nearer(seam, from) { is_taken[from] == is_taken[0] }
  } by {
    goes_with_first(is_taken, if seam.first == from { seam.second } else { seam.first })
  }
}
