// Searches for the orientations around which fractures crowd. This only proposes the middles of
// families. The families module decides who belongs to them.
part sets

import vectors { Vec3 }
import ./orientation { Pole, likeness, likeness_at, most_likeness_at }

// The largest angle between a fracture and the middle of its family, in degrees.
pub type Spread = F64 where 1.0 <= it <= 89.0, "has to be from 1 to 89"

// The fewest fractures that make a family.
pub type Quorum = Int where it >= 1, "has to be at least 1"

// Centers usually stop moving within ten rounds. Among evenly spread poles they may creep for ever.
const max_rounds = 2000

// Distinct crowds can look like one until their centers have had this long to move apart.
const rounds_to_part = 20

// In a larger survey, the search moves poles that are almost the same as one, to save time.
const max_single_poles = 2000

// The search starts with no more centers than this, since adding the rest one by one is quicker.
const max_first_centers = 20

// Two families' means are at least one and a half spreads apart, so this is the most likeness that
// they can have. The claims spell the rule out for themselves.
fn most_likeness(spread: Spread) -> Int { most_likeness_at(1.5 * spread) }

// Returns the mean pole of each crowd, largest crowd first.
pub fn find_centers(poles: [Pole], spread: Spread, quorum: Quorum) -> List<Pole> {
  claim have_quorums(result, poles, likeness_at(spread), quorum)
  claim are_largest_first(result, poles, likeness_at(spread))
  claim are_apart(result, most_likeness_at(1.5 * spread))

  // Ties are broken by position, so neither the order of the readings nor the side from which a
  // vertical one was recorded may show in this list.
  ordered = poles.map(upper_side).sorted_by(sort_key)
  singles = ordered.map(Crowd.of)
  grains = if poles.size <= max_single_poles { copy singles } else { bunch(singles, spread / 8.0) }
  search = Search { grains, spread, quorum }
  found = settle(search.run(), singles, spread, quorum, max_rounds)
  centers = settle(search.keep_larger_sets(found, singles), singles, spread, quorum, max_rounds)

  spec least = likeness_at(spread)
  prove every at in 0..centers.size {
    share(at, centers, singles, least) == crowd_size(at, centers, poles, least)
  } by {
    prove every pole in poles {
      nearest_center(upper_side(pole), centers, least) == nearest_center(pole, centers, least)
    } by {
      center_ignores_the_side(pole, centers, least)
    }

    prove crowd_size(at, centers, poles.map(upper_side), least)
      == crowd_size(at, centers, poles, least)
  }

  centers
}

// Returns the position of the center that's most like `pole`, unless none is like it enough.
pub fn nearest_center(pole: Pole, centers: [Pole], least: Int) -> Size? {
  at = try centers.find_max_by(center => likeness(pole, center))
  if likeness(pole, centers[at]) >= least { at } else { none }
}

proof fn center_ignores_the_side(pole: Pole, centers: [Pole], least: Int) {
  claim nearest_center(upper_side(pole), centers, least) == nearest_center(pole, centers, least)
}

pub spec fn crowd_size(at: Int, centers: [Pole], poles: [Pole], least: Int) -> Int {
  poles.count(pole => nearest_center(pole, centers, least) is some(chosen) and chosen == at)
}

// The same count, where each grain's poles all go to the center that's nearest to its own.
spec fn share(at: Int, centers: [Pole], grains: [Crowd], least: Int) -> Int {
  grains.sum(grain => {
    if nearest_center(grain.center, centers, least) is some(chosen) and chosen == at {
      grain.size
    } else {
      0
    }
  })
}

pub spec fn have_quorums(centers: [Pole], poles: [Pole], least: Int, quorum: Int) -> Bool {
  every at in 0..centers.size { crowd_size(at, centers, poles, least) >= quorum }
}

pub spec fn are_largest_first(centers: [Pole], poles: [Pole], least: Int) -> Bool {
  every next in 1..centers.size {
    crowd_size(next, centers, poles, least) <= crowd_size(next - 1, centers, poles, least)
  }
}

pub spec fn are_apart(centers: [Pole], most: Int) -> Bool {
  every second in 0..centers.size {
    every first in 0..second { likeness(centers[first], centers[second]) <= most }
  }
}

fn sort_key(pole: Pole) -> (Int, Int, Int) { (pole.up, pole.east, pole.north) }

fn upper_side(pole: Pole) -> Pole {
  if sort_key(pole) < (0, 0, 0) { pole.opposite() } else { pole }
}

// Finds centers by trial and error. A grain is a pole, or a few that are never parted.
type Search { grains: [Crowd], spread: Spread, quorum: Quorum }

// The grains to group before all others: those of a set that needs room, and those of its peers.
type Priority { set: [Crowd] = [], peers: [Crowd] = [] }

// How good some centers are. Each field only counts if those above it are equal, so a set that has
// priority may cost several families, but two sets are never joined just to take in a stray.
type Merit {
  of_set: Int,    // how many poles of the set that has priority are grouped
  of_peers: Int,  // the same for its peers
  families: Int,
  members: Int,
}

Merit is Ordered

// A center to try, either beside the others, or in place of those that it's too near.
type Seed { pole: Pole, displaces: Bool }

fn Search.run(self) -> List<Pole> {
  first = settle(@first_centers(), @grains, @spread, @quorum, rounds_to_part)
  @improve(first, @grains)
}

// As centers move they may leave poles behind, and those can be a crowd of their own. This tries
// new centers for the ones that are among `sources`.
fn Search.improve(
  self,
  take centers: List<Pole>,
  sources: [Crowd],
  priority: Priority = Priority {},
) -> List<Pole> {
  loop {
    before = @merit(centers, @grains, priority)
    for seed in @seeds(centers, sources) {
      // Most seeds fail, and it's quicker to see that among just the centers that they touch.
      if @trial(seed, centers, priority, reach: 2.5) is none { continue }
      centers = @trial(seed, centers, priority, reach: 4.5) else continue
    }

    centers = settle(centers, @grains, @spread, @quorum, max_rounds)
    if @merit(centers, @grains, priority) <= before { return centers }
  }
}

// Returns the largest knots that could be families as they are. If these came one at a time, the
// first could take all the strays between itself and the next, and be drawn too near to that one.
fn Search.first_centers(self) -> List<Pole> {
  knots = @knots_in(@grains).first_items(max_first_centers).filter(knot => knot.size >= @quorum)
  @thinned(knots.map(knot => knot.center))
}

// Leaves out each pole that's too near one that was kept before it.
fn Search.thinned(self, poles: [Pole]) -> List<Pole> {
  most = most_likeness(@spread)
  var centers = List<Pole>()
  for pole in poles {
    if centers.all(center => likeness(center, pole) <= most) { centers.push(pole) }
  }

  centers
}

// A knot is a tight crowd. Larger ones come first, so that they keep smaller ones out.
fn Search.knots_in(self, grains: [Crowd]) -> List<Crowd> {
  bunch(grains, @spread / 3.0).sorted_by(knot => -knot.size)
}

fn Search.merit(self, centers: [Pole], grains: [Crowd], priority: Priority) -> Merit {
  Merit {
    of_set: @grouped(priority.set, centers),
    of_peers: @grouped(priority.peers, centers),
    families: centers.size,
    members: @grouped(grains, centers),
  }
}

// Returns how many of these poles go to some center.
fn Search.grouped(self, grains: [Crowd], centers: [Pole]) -> Int {
  if grains.is_empty() { return 0 }
  gather(centers, grains, likeness_at(@spread)).sum(crowd => crowd.size)
}

// Suggests a center for each knot of the poles that no center gets, and then for each way of taking
// a knot together with what's near it.
fn Search.seeds(self, centers: [Pole], sources: [Crowd]) -> List<Seed> {
  least = likeness_at(@spread)
  families = gather(centers, @grains, least)
  strays = sources.filter(grain => nearest_center(grain.center, centers, least) is none)
  knots = @knots_in(strays)
  alone = knots.filter(knot => {
    can_win_members = not near(knot.center, families, @likeness_within(2.0)).is_empty()
    can_win_members or @has_quorum_near(knot, knots)
  })

  together = knots
    .flat_map(knot => @crowds_from_knot(knot, knots, families))
    .filter(crowd => crowd.size >= @quorum)
    .sorted_by(crowd => -crowd.size)
  alone.map(knot => Seed { pole: knot.center, displaces: false })
    + together.map(crowd => Seed { pole: crowd.mean(), displaces: true })
}

// Returns the families that could come of a knot and what it's too near. It may join a family, or
// oust a smaller one. If it has no quorum by itself, it may also join the other knots.
fn Search.crowds_from_knot(self, knot: Crowd, knots: [Crowd], families: [Crowd]) -> List<Crowd> {
  var crowds = List<Crowd>()
  for family in @too_near(knot.center, families) {
    crowds.push(family.plus(knot))
    if knot.size > family.size { crowds.push(knot) }
  }

  neighbors = @too_near(knot.center, knots)
  if @has_quorum_near(knot, neighbors) { return crowds }

  others = neighbors.filter(neighbor => neighbor != knot)
  crowds + knot.plus_each(others) + [knot.plus_all(others)]
}

// Returns the crowds that couldn't be families beside one whose mean is `pole`.
fn Search.too_near(self, pole: Pole, crowds: [Crowd]) -> List<Crowd> {
  most = most_likeness(@spread)
  crowds.filter(crowd => likeness(crowd.center, pole) > most)
}

fn Search.has_quorum_near(self, knot: Crowd, knots: [Crowd]) -> Bool {
  near(knot.center, knots, likeness_at(@spread)).sum(other => other.size) >= @quorum
}

// Returns the centers that a seed leads to, if they're better. Only those within `reach` spreads
// of it may move.
fn Search.trial(self, seed: Seed, centers: [Pole], priority: Priority, reach: F64) -> List<Pole>? {
  (fixed, movable, free) = @split_around(seed.pole, centers, reach)
  most = most_likeness(@spread)
  kept = movable.filter(center => not seed.displaces or likeness(center, seed.pole) <= most)
  moved = settle(kept + [seed.pole], free, @spread, @quorum, rounds_to_part)
  is_better = @merit(moved, free, priority) > @merit(movable, free, priority)
  if is_better { fixed + moved } else { none }
}

// Returns the centers that are beyond `reach` spreads of a pole, those that are within it, and the
// grains that the latter are free to take.
fn Search.split_around(
  self,
  pole: Pole,
  centers: [Pole],
  reach: F64,
) -> (List<Pole>, List<Pole>, List<Crowd>) {
  (least, in_reach) = (likeness_at(@spread), @likeness_within(reach))
  movable = centers.filter(center => likeness(center, pole) >= in_reach)
  fixed = centers.filter(center => likeness(center, pole) < in_reach)
  free = near(pole, @grains, @likeness_within(reach + 1.0)).filter(grain => {
    at = nearest_center(grain.center, centers, least) else return true
    likeness(centers[at], pole) >= in_reach
  })

  (fixed, movable, free)
}

// No two planes are more than a right angle apart.
fn Search.likeness_within(self, spreads: F64) -> Int { likeness_at(min(spreads * @spread, 90.0)) }

fn near(pole: Pole, crowds: [Crowd], least: Int) -> List<Crowd> {
  crowds.filter(crowd => likeness(crowd.center, pole) >= least)
}

fn total_near(pole: Pole, crowds: [Crowd], least: Int) -> Crowd {
  Crowd { center: pole }.plus_all(near(pole, crowds, least))
}

// Joins grains into bunches, each within this many degrees of its first grain.
fn bunch(grains: [Crowd], degrees: F64) -> List<Crowd> {
  least = likeness_at(degrees)
  var bunches = List<Crowd>()
  for grain in grains {
    if edit bunches.last_where(crowd => likeness(crowd.center, grain.center) >= least)
        is some(found) {
      found = found.plus(grain)
    } else {
      bunches.push(grain)
    }
  }

  bunches.map(crowd => Crowd { ..crowd, center: crowd.mean() })
}

// Lets neighboring crowds trade poles until each center is the mean of those that it gets, or for
// `patience` rounds. It joins crowds that are too near each other, and drops those without a
// quorum.
fn settle(
  take centers: List<Pole>,
  grains: [Crowd],
  spread: Spread,
  quorum: Quorum,
  patience: Size,
) -> List<Pole> {
  claim every at in 0..result.size { share(at, result, grains, likeness_at(spread)) >= quorum }
  claim every next in 1..result.size {
    share(next, result, grains, likeness_at(spread))
      <= share(next - 1, result, grains, likeness_at(spread))
  }

  claim are_apart(result, most_likeness_at(1.5 * spread))

  (least, most) = (likeness_at(spread), most_likeness(spread))
  var rounds = 0
  loop {
    crowds = gather(centers, grains, least)
    smallest = crowds.find_min_by(crowd => crowd.size) else return centers
    if crowds[smallest].size == 0 {
      _ = centers.remove(smallest)
      continue
    }

    means = crowds.map(crowd => crowd.mean())
    is_at_rest = means == centers
    if is_at_rest or rounds >= rounds_to_part {
      if find_too_near(centers, most) is some((first, second)) {
        centers[first] = crowds[first].plus(crowds[second]).mean()
        _ = centers.remove(second)
        rounds = 0
        continue
      }

      if crowds[smallest].size < quorum {
        _ = centers.remove(smallest)
        rounds = 0
        continue
      }

      if is_at_rest or rounds >= patience {
        if crowds.map(crowd => -crowd.size).is_sorted() { return centers }

        // A pole that's midway between two centers goes to the first, so a new order needs a new
        // count. That only moves poles to larger crowds, so it can't go on for ever.
        centers = crowds.sorted_by(crowd => -crowd.size).map(crowd => crowd.center)
        continue
      }
    }

    centers = means
    rounds += 1
  }
}

// Returns the positions of two centers that are too alike to be the means of different families.
fn find_too_near(centers: [Pole], most: Int) -> (Size, Size)? {
  claim if result is none { are_apart(centers, most) }

  for second, center in centers {
    first = centers[..second].find_max_by(other => likeness(other, center)) else continue
    if likeness(centers[first], center) > most { return (first, second) }
  }

  none
}

// Returns the crowd that each center gets.
fn gather(centers: [Pole], grains: [Crowd], least: Int) -> List<Crowd> {
  claim result.size == centers.size
  claim every at, crowd in result { crowd.size == share(at, centers, grains, least) }

  var crowds = centers.map(center => Crowd { center })
  for done, grain in grains {
    invariant every at, crowd in crowds { crowd.size == share(at, centers, grains[..done], least) }

    if nearest_center(grain.center, centers, least) is some(at) {
      crowds[at] = crowds[at].plus(grain)
    }
  }

  crowds
}

// Some poles around a center: how many there are, and the sum of their unit vectors.
type Crowd { center: Pole, size: Size = 0, sum: Vec3<F64> = Vec3.zero() }

fn Crowd.of(pole: Pole) -> Crowd { Crowd { center: pole, size: 1, sum: pole.vector() } }

// The other poles are first turned to this crowd's side. Otherwise steep planes that slope opposite
// ways would cancel out, and leave a flat mean.
fn Crowd.plus(self, other: Crowd) -> Crowd {
  turned = if other.sum.dot(@center.vector()) < 0.0 { -other.sum } else { other.sum }
  Crowd { center: @center, size: @size + other.size, sum: @sum + turned }
}

fn Crowd.plus_each(self, others: [Crowd]) -> List<Crowd> { others.map(other => @plus(other)) }

fn Crowd.plus_all(self, others: [Crowd]) -> Crowd {
  var total = copy self
  for other in others { total = total.plus(other) }
  total
}

fn Crowd.mean(self) -> Pole { upper_side(Pole.along(@sum)) }
