// Searches for the orientations around which fractures crowd. This only proposes the *centers*,
// which are the means of families. The families module decides who belongs to them.
//
// All the work is done on *crowds*, which are some poles added up (crowds.stet). A *bunch* is a
// crowd that's made by joining whatever lies within some angle of its first member. Crowds go by
// these names, from the smallest to the largest:
// - A *grain* is one pole. In a large survey it's a bunch within an eighth of the spread, which the
//   search never parts. A *stray* is a grain that no center gets.
// - A *knot* is a bunch of grains within a third of the spread. Knots suggest where to try centers.
// - A *set* is the grains within half the spread of a place where they're densest, and its *core*
//   is those grains as one crowd. Sets decide who gives way when there isn't room for all.
// - A *family* is the grains within the spread of a center, and nearer to it than to any other.
//
// `find_centers` has four stages:
// 1. It sorts the poles, and makes grains of them.
// 2. It searches for as many families as it can, and then for as many members (search.stet).
// 3. It makes room for each set that was left out for the sake of smaller ones (sets.stet).
// 4. It lets the centers settle among the single poles, as it also does after stage 2.
//
// The claims rest on the last `settle`. The search and the sets only choose where that starts.
part crowds, search, sets

import vectors { Vec3 }
import ./orientation { Pole, likeness, likeness_at, most_likeness_at }

// The largest angle between a fracture and the middle of its family, in degrees.
pub type Spread = F64 where 1.0 <= it <= 89.0, "has to be from 1 to 89"

// The fewest fractures that make a family.
pub type Quorum = Int where it >= 1, "has to be at least 1"

// Centers usually stop moving within ten rounds. Among evenly spread poles they may creep for ever.
const max_rounds = 2000

// Distinct crowds can look like one until their centers have had this long to move apart.
const rounds_to_part = 20

// In a larger survey, the search moves poles that are almost the same as one, to save time.
const max_single_poles = 2000

// Two families' means are at least one and a half spreads apart, so this is the most likeness that
// they can have. The claims spell the rule out for themselves.
fn most_likeness(spread: Spread) -> Int { most_likeness_at(1.5 * spread) }

// Returns the mean pole of each family, largest family first.
pub fn find_centers(poles: [Pole], spread: Spread, quorum: Quorum) -> List<Pole> {
  claim have_quorums(result, poles, likeness_at(spread), quorum)
  claim are_largest_first(result, poles, likeness_at(spread))
  claim are_apart(result, most_likeness_at(1.5 * spread))

  // Ties are broken by position, so neither the order of the readings nor the side from which a
  // vertical one was recorded may show in this list.
  ordered = poles.map(upper_side).sorted_by(sort_key)
  singles = ordered.map(Crowd.of)
  grains = if poles.size <= max_single_poles { copy singles } else { bunch(singles, spread / 8.0) }
  search = Search { grains, spread, quorum }
  found = settle(search.run(), singles, spread, quorum, max_rounds)
  centers = settle(search.keep_larger_sets(found, singles), singles, spread, quorum, max_rounds)

  spec least = likeness_at(spread)
  prove every at in 0..centers.size {
    share(at, centers, singles, least) == crowd_size(at, centers, poles, least)
  } by {
    prove every pole in poles {
      nearest_center(upper_side(pole), centers, least) == nearest_center(pole, centers, least)
    } by {
      center_ignores_the_side(pole, centers, least)
    }

    prove crowd_size(at, centers, poles.map(upper_side), least)
      == crowd_size(at, centers, poles, least)
  }

  centers
}

// Returns the position of the center that's most like `pole`, unless none is like it enough.
pub fn nearest_center(pole: Pole, centers: [Pole], least: Int) -> Size? {
  at = try centers.find_max_by(center => likeness(pole, center))
  if likeness(pole, centers[at]) >= least { at } else { none }
}

proof fn center_ignores_the_side(pole: Pole, centers: [Pole], least: Int) {
  claim nearest_center(upper_side(pole), centers, least) == nearest_center(pole, centers, least)
}

pub spec fn crowd_size(at: Int, centers: [Pole], poles: [Pole], least: Int) -> Int {
  poles.count(pole => nearest_center(pole, centers, least) is some(chosen) and chosen == at)
}

// The same count, where each grain's poles all go to the center that's nearest to its own.
spec fn share(at: Int, centers: [Pole], grains: [Crowd], least: Int) -> Int {
  grains.sum(grain => {
    if nearest_center(grain.center, centers, least) is some(chosen) and chosen == at {
      grain.size
    } else {
      0
    }
  })
}

pub spec fn have_quorums(centers: [Pole], poles: [Pole], least: Int, quorum: Int) -> Bool {
  every at in 0..centers.size { crowd_size(at, centers, poles, least) >= quorum }
}

pub spec fn are_largest_first(centers: [Pole], poles: [Pole], least: Int) -> Bool {
  every next in 1..centers.size {
    crowd_size(next, centers, poles, least) <= crowd_size(next - 1, centers, poles, least)
  }
}

pub spec fn are_apart(centers: [Pole], most: Int) -> Bool {
  every second in 0..centers.size {
    every first in 0..second { likeness(centers[first], centers[second]) <= most }
  }
}

fn sort_key(pole: Pole) -> (Int, Int, Int) { (pole.up, pole.east, pole.north) }

fn upper_side(pole: Pole) -> Pole {
  if sort_key(pole) < (0, 0, 0) { pole.opposite() } else { pole }
}

// Lets neighboring crowds trade poles until each center is the mean of those that it gets, or for
// `patience` rounds. It joins crowds that are too near each other, and drops those without a
// quorum.
fn settle(
  take centers: List<Pole>,
  grains: [Crowd],
  spread: Spread,
  quorum: Quorum,
  patience: Size,
) -> List<Pole> {
  claim every at in 0..result.size { share(at, result, grains, likeness_at(spread)) >= quorum }
  claim every next in 1..result.size {
    share(next, result, grains, likeness_at(spread))
      <= share(next - 1, result, grains, likeness_at(spread))
  }

  claim are_apart(result, most_likeness_at(1.5 * spread))

  (least, most) = (likeness_at(spread), most_likeness(spread))
  var rounds = 0
  loop {
    crowds = gather(centers, grains, least)
    smallest = crowds.find_min_by(crowd => crowd.size) else return centers
    if crowds[smallest].size == 0 {
      _ = centers.remove(smallest)
      continue
    }

    means = crowds.map(crowd => crowd.mean())
    is_at_rest = means == centers
    if is_at_rest or rounds >= rounds_to_part {
      if find_too_near(centers, most) is some((first, second)) {
        centers[first] = crowds[first].plus(crowds[second]).mean()
        _ = centers.remove(second)
        rounds = 0
        continue
      }

      if crowds[smallest].size < quorum {
        _ = centers.remove(smallest)
        rounds = 0
        continue
      }

      if is_at_rest or rounds >= patience {
        if crowds.map(crowd => -crowd.size).is_sorted() { return centers }

        // A pole that's midway between two centers goes to the first, so a new order needs a new
        // count. That only moves poles to larger crowds, so it can't go on for ever.
        centers = crowds.sorted_by(crowd => -crowd.size).map(crowd => crowd.center)
        continue
      }
    }

    centers = means
    rounds += 1
  }
}

// Returns the positions of two centers that are too alike to be the means of different families.
fn find_too_near(centers: [Pole], most: Int) -> (Size, Size)? {
  claim if result is none { are_apart(centers, most) }

  for second, center in centers {
    first = centers[..second].find_max_by(other => likeness(other, center)) else continue
    if likeness(centers[first], center) > most { return (first, second) }
  }

  none
}

// Returns the crowd that each center gets.
fn gather(centers: [Pole], grains: [Crowd], least: Int) -> List<Crowd> {
  claim result.size == centers.size
  claim every at, crowd in result { crowd.size == share(at, centers, grains, least) }

  var crowds = centers.map(center => Crowd { center })
  for done, grain in grains {
    invariant every at, crowd in crowds { crowd.size == share(at, centers, grains[..done], least) }

    if nearest_center(grain.center, centers, least) is some(at) {
      crowds[at] = crowds[at].plus(grain)
    }
  }

  crowds
}
