// The order of the cabinet's shelves.
import ./trophy { Plaque }

// A stored trophy. It has no plaque if that can't be read.
pub data Exhibit { key id: Text, plaque: Plaque? }

// Those that can't be read count as the oldest.
fn Exhibit.arrival(self) -> Int { @plaque?.arrival else -1 }

pub fn latest_first(exhibits: [Exhibit]) -> List<Exhibit> {
  claim is_permutation(result, exhibits)
  claim every i in 1..result.size {
    result[i].plaque is not some(lower)
      or (result[i - 1].plaque is some(upper) and upper.arrival >= lower.arrival)
  }

  exhibits.sorted_by(exhibit => -exhibit.arrival())
}

// Arrivals are counted and not timed, so a clock that's put back doesn't upset their order.
pub fn next_arrival(exhibits: [Exhibit]) -> Size {
  claim every exhibit in exhibits {
    exhibit.plaque is not some(plaque) or plaque.arrival < result
  }

  (exhibits.map(exhibit => exhibit.arrival()).max() else -1) + 1
}
