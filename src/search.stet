// Finds centers by trial and error. It starts from the largest knots, and then keeps each seed that
// leads to centers of more merit.
part of clusters

// The search starts with no more centers than this, since adding the rest one by one is quicker.
const max_first_centers = 20

type Search { grains: [Crowd], spread: Spread, quorum: Quorum }

// The grains to group before all others: those of a set that needs room, and those of its peers.
type Priority { set: [Crowd] = [], peers: [Crowd] = [] }

// How good some centers are. Each field only counts if those above it are equal, so a set that has
// priority may cost several families, but two sets are never joined just to take in a stray.
type Merit {
  of_set: Int,    // how many poles of the set that has priority are grouped
  of_peers: Int,  // the same for its peers
  families: Int,
  members: Int,
}

Merit is Ordered

// A center to try, either beside the others, or in place of those that it's too near.
type Seed { pole: Pole, displaces: Bool }

fn Search.run(self) -> List<Pole> {
  first = settle(@first_centers(), @grains, @spread, @quorum, rounds_to_part)
  @improve(first, @grains)
}

// As centers move they may leave poles behind, and those can be a crowd of their own. This tries
// new centers for the ones that are among `sources`.
fn Search.improve(
  self,
  take centers: List<Pole>,
  sources: [Crowd],
  priority: Priority = Priority {},
) -> List<Pole> {
  loop {
    before = @merit(centers, @grains, priority)
    for seed in @seeds(centers, sources) {
      // Most seeds fail, and it's quicker to see that among just the centers that they touch.
      if @trial(seed, centers, priority, reach: 2.5) is none { continue }
      centers = @trial(seed, centers, priority, reach: 4.5) else continue
    }

    centers = settle(centers, @grains, @spread, @quorum, max_rounds)
    if @merit(centers, @grains, priority) <= before { return centers }
  }
}

// Returns the largest knots that could be families as they are. If these came one at a time, the
// first could take all the strays between itself and the next, and be drawn too near to that one.
fn Search.first_centers(self) -> List<Pole> {
  knots = @knots_in(@grains).first_items(max_first_centers).filter(knot => knot.size >= @quorum)
  @thinned(knots.map(knot => knot.center))
}

// Leaves out each pole that's too near one that was kept before it.
fn Search.thinned(self, poles: [Pole]) -> List<Pole> {
  most = most_likeness(@spread)
  var centers = List<Pole>()
  for pole in poles {
    if centers.all(center => likeness(center, pole) <= most) { centers.push(pole) }
  }

  centers
}

// Larger knots come first, so that they keep smaller ones out.
fn Search.knots_in(self, grains: [Crowd]) -> List<Crowd> {
  bunch(grains, @spread / 3.0).sorted_by(knot => -knot.size)
}

fn Search.merit(self, centers: [Pole], grains: [Crowd], priority: Priority) -> Merit {
  Merit {
    of_set: @grouped(priority.set, centers),
    of_peers: @grouped(priority.peers, centers),
    families: centers.size,
    members: @grouped(grains, centers),
  }
}

// Returns how many of these poles go to some center.
fn Search.grouped(self, grains: [Crowd], centers: [Pole]) -> Int {
  if grains.is_empty() { return 0 }
  gather(centers, grains, likeness_at(@spread)).sum(crowd => crowd.size)
}

// Suggests a center for each knot of the poles that no center gets, and then for each way of taking
// a knot together with what's near it.
fn Search.seeds(self, centers: [Pole], sources: [Crowd]) -> List<Seed> {
  least = likeness_at(@spread)
  families = gather(centers, @grains, least)
  strays = sources.filter(grain => nearest_center(grain.center, centers, least) is none)
  knots = @knots_in(strays)
  alone = knots.filter(knot => {
    can_win_members = not near(knot.center, families, @likeness_within(2.0)).is_empty()
    can_win_members or @has_quorum_near(knot, knots)
  })

  together = knots
    .flat_map(knot => @crowds_from_knot(knot, knots, families))
    .filter(crowd => crowd.size >= @quorum)
    .sorted_by(crowd => -crowd.size)
  alone.map(knot => Seed { pole: knot.center, displaces: false })
    + together.map(crowd => Seed { pole: crowd.mean(), displaces: true })
}

// Returns the families that could come of a knot and what it's too near. It may join a family, or
// oust a smaller one. If it has no quorum by itself, it may also join the other knots.
fn Search.crowds_from_knot(self, knot: Crowd, knots: [Crowd], families: [Crowd]) -> List<Crowd> {
  var crowds = List<Crowd>()
  for family in @too_near(knot.center, families) {
    crowds.push(family.plus(knot))
    if knot.size > family.size { crowds.push(knot) }
  }

  neighbors = @too_near(knot.center, knots)
  if @has_quorum_near(knot, neighbors) { return crowds }

  others = neighbors.filter(neighbor => neighbor != knot)
  crowds + knot.plus_each(others) + [knot.plus_all(others)]
}

// Returns the crowds that couldn't be families beside one whose mean is `pole`.
fn Search.too_near(self, pole: Pole, crowds: [Crowd]) -> List<Crowd> {
  most = most_likeness(@spread)
  crowds.filter(crowd => likeness(crowd.center, pole) > most)
}

fn Search.has_quorum_near(self, knot: Crowd, knots: [Crowd]) -> Bool {
  near(knot.center, knots, likeness_at(@spread)).sum(other => other.size) >= @quorum
}

// Returns the centers that a seed leads to, if they're better. Only those within `reach` spreads
// of it may move.
fn Search.trial(self, seed: Seed, centers: [Pole], priority: Priority, reach: F64) -> List<Pole>? {
  (fixed, movable, free) = @split_around(seed.pole, centers, reach)
  most = most_likeness(@spread)
  kept = movable.filter(center => not seed.displaces or likeness(center, seed.pole) <= most)
  moved = settle(kept + [seed.pole], free, @spread, @quorum, rounds_to_part)
  is_better = @merit(moved, free, priority) > @merit(movable, free, priority)
  if is_better { fixed + moved } else { none }
}

// Returns the centers that are beyond `reach` spreads of a pole, those that are within it, and the
// grains that the latter are free to take.
fn Search.split_around(
  self,
  pole: Pole,
  centers: [Pole],
  reach: F64,
) -> (List<Pole>, List<Pole>, List<Crowd>) {
  (least, in_reach) = (likeness_at(@spread), @likeness_within(reach))
  movable = centers.filter(center => likeness(center, pole) >= in_reach)
  fixed = centers.filter(center => likeness(center, pole) < in_reach)
  free = near(pole, @grains, @likeness_within(reach + 1.0)).filter(grain => {
    at = nearest_center(grain.center, centers, least) else return true
    likeness(centers[at], pole) >= in_reach
  })

  (fixed, movable, free)
}

// No two planes are more than a right angle apart.
fn Search.likeness_within(self, spreads: F64) -> Int { likeness_at(min(spreads * @spread, 90.0)) }
