// Searches for the orientations around which fractures crowd. This only proposes the middles of
// families. The families module decides who belongs to them.
import vectors { Vec3, vec3 }
import ./orientation { Pole, likeness, likeness_at, most_likeness_at }

// The largest angle between a fracture and the middle of its family, in degrees.
pub type Spread = F64 where 1.0 <= it <= 89.0, "has to be from 1 to 89"

// The fewest fractures that make a family.
pub type Quorum = Int where it >= 1, "has to be at least 1"

// Centers usually stop moving within ten rounds. Among evenly spread poles they may creep for ever.
const max_rounds = 200

// Distinct crowds can look like one until their centers have had this long to move apart.
const rounds_to_part = 10

// The mean pole of a crowd. It gets only those poles that no center of an earlier turn can take.
// That keeps a few poles on the fringe of a crowd from drawing half of the crowd over to them.
pub data Center { pole: Pole, turn: Size }

// Returns the center of each crowd, largest crowd first.
pub fn find_centers(poles: [Pole], spread: Spread, quorum: Quorum) -> List<Center> {
  claim have_quorums(result, poles, likeness_at(spread), quorum)
  claim are_largest_first(result, poles, likeness_at(spread))
  claim are_apart(result, most_likeness_at(1.5 * spread))

  // Ties are broken by position, so neither the order of the readings nor the side from which a
  // vertical one was recorded may show in this list.
  ordered = poles.map(upper_side).sorted_by(sort_key)
  least = likeness_at(spread)

  // As centers settle they may leave poles behind, and those can be a crowd of their own.
  var centers = List<Center>()
  for turn in 0..max_rounds {
    invariant have_quorums(centers, ordered, least, quorum)
    invariant are_largest_first(centers, ordered, least)

    strays = ordered.filter(pole => center_for(pole, centers, least) is none)
    found = peel_off_crowds(strays, spread, quorum).map(pole => Center { pole, turn })
    if found.is_empty() { break }
    settled = settle(centers + found, ordered, least, quorum)
    if settled == centers { break }
    centers = settled
  }

  prove every at in 0..centers.size {
    crowd_size(at, centers, ordered, least) == crowd_size(at, centers, poles, least)
  } by {
    prove every pole in poles {
      center_for(upper_side(pole), centers, least) == center_for(pole, centers, least)
    } by {
      center_ignores_the_side(pole, centers, least)
    }

    prove crowd_size(at, centers, poles.map(upper_side), least)
      == crowd_size(at, centers, poles, least)
  }

  centers
}

// Returns the position of the center that gets `pole`, unless none is like it enough.
pub fn center_for(pole: Pole, centers: [Center], least: Int) -> Size? {
  at = try centers.find_max_by(center => {
    alike = likeness(pole, center.pole)
    (alike >= least, -center.turn, alike)
  })

  if likeness(pole, centers[at].pole) >= least { at } else { none }
}

proof fn center_ignores_the_side(pole: Pole, centers: [Center], least: Int) {
  claim center_for(upper_side(pole), centers, least) == center_for(pole, centers, least)
}

pub spec fn crowd_size(at: Int, centers: [Center], poles: [Pole], least: Int) -> Int {
  poles.count(pole => center_for(pole, centers, least) is some(chosen) and chosen == at)
}

pub spec fn have_quorums(centers: [Center], poles: [Pole], least: Int, quorum: Int) -> Bool {
  every at in 0..centers.size { crowd_size(at, centers, poles, least) >= quorum }
}

pub spec fn are_largest_first(centers: [Center], poles: [Pole], least: Int) -> Bool {
  every next in 1..centers.size {
    crowd_size(next, centers, poles, least) <= crowd_size(next - 1, centers, poles, least)
  }
}

pub spec fn are_apart(centers: [Center], most: Int) -> Bool {
  every second in 0..centers.size {
    every first in 0..second { likeness(centers[first].pole, centers[second].pole) <= most }
  }
}

fn sort_key(pole: Pole) -> (Int, Int, Int) { (pole.up, pole.east, pole.north) }

fn upper_side(pole: Pole) -> Pole {
  if sort_key(pole) < (0, 0, 0) { pole.opposite() } else { pole }
}

// A place to start looking, and how many of the poles that aren't taken yet are near it.
type Seed { pole: Pole, neighbors: Int }

// Takes the densest crowd away, again and again, until what's left has none.
fn peel_off_crowds(poles: [Pole], spread: Spread, quorum: Quorum) -> List<Pole> {
  least = likeness_at(spread)
  var seeds = thinned(poles, spread / 8.0)
    .map(pole => { Seed { pole, neighbors: count_near(pole, poles, least) } })
  var remaining = copy poles, centers = List<Pole>()
  while seeds.max_by(seed => seed.neighbors) is some(best) and best.neighbors >= quorum {
    center = climb(best.pole, remaining, least, quorum)
    taken = remaining.filter(pole => likeness(pole, center) >= least)
    remaining.retain(pole => likeness(pole, center) < least)
    for edit seed in seeds { seed.neighbors -= count_near(seed.pole, taken, least) }
    centers.push(center)
  }

  centers
}

fn count_near(center: Pole, poles: [Pole], least: Int) -> Int {
  poles.count(pole => likeness(pole, center) >= least)
}

// Keeps only poles that are this many degrees apart, so that a large survey doesn't have to compare
// every reading with every other.
fn thinned(poles: [Pole], degrees: F64) -> List<Pole> {
  too_alike = likeness_at(degrees)
  var kept = List<Pole>()
  for pole in poles {
    if kept.all(other => likeness(pole, other) < too_alike) { kept.push(pole) }
  }

  kept
}

// Moves from a seed to the middle of the crowd around it, as long as that keeps a quorum.
fn climb(seed: Pole, poles: [Pole], least: Int, quorum: Quorum) -> Pole {
  var center = seed
  for _ in 0..max_rounds {
    moved = mean(poles.filter(pole => likeness(pole, center) >= least), center)
    if moved == center or count_near(moved, poles, least) < quorum { break }
    center = moved
  }

  center
}

// Lets neighboring crowds trade poles until each center is the mean of those that it gets, and
// drops any center that's left without a quorum.
fn settle(take centers: List<Center>, poles: [Pole], least: Int, quorum: Quorum) -> List<Center> {
  claim have_quorums(result, poles, least, quorum)
  claim are_largest_first(result, poles, least)

  var rounds = 0
  loop {
    var crowds = centers.map(center => Crowd { center })
    for done, pole in poles {
      invariant every at, crowd in crowds {
        crowd.poles.size == crowd_size(at, centers, poles[..done], least)
      }

      if center_for(pole, centers, least) is some(at) { crowds[at].poles.push(pole) }
    }

    smallest = crowds.find_min_by(crowd => crowd.poles.size) else return centers
    if crowds[smallest].poles.size < quorum {
      _ = centers.remove(smallest)
      continue
    }

    // A pole that's midway between two centers goes to the first, so a new order needs a new count.
    // That only moves poles to larger crowds, so it can't go on for ever.
    if not crowds.map(crowd => -crowd.poles.size).is_sorted() {
      centers = crowds.sorted_by(crowd => -crowd.poles.size).map(crowd => crowd.center)
      continue
    }

    for edit crowd in crowds { crowd.center.pole = mean(crowd.poles, crowd.center.pole) }
    is_at_rest = crowds.map(crowd => crowd.center) == centers
    if is_at_rest or rounds >= rounds_to_part { defer_splinters(edit crowds, least) }

    moved = crowds.map(crowd => crowd.center)
    if moved == centers or rounds == max_rounds { return centers }
    centers = moved
    rounds += 1
  }
}

type Crowd { center: Center, poles: List<Pole> = [] }

// Where two centers have shared out one crowd, the smaller has to wait for a later turn. The larger
// can then move to the middle. `crowds` has the largest first.
fn defer_splinters(edit crowds: [Crowd], least: Int) {
  for at in 1..crowds.size {
    is_splinter = crowds[..at].any(larger => {
      larger.competes_with(crowds[at], least) and larger.blends_into(crowds[at], least)
    })

    if is_splinter { crowds[at].center.turn += 1 }
  }
}

fn Crowd.competes_with(self, other: Crowd, least: Int) -> Bool {
  @center.turn == other.center.turn and count_near(@center.pole, other.poles, least) > 0
}

// Two crowds are distinct if their means are this many standard deviations apart. The halves of one
// bell-shaped crowd are 2.7 apart, and those of an even one 3.5.
const distinct_deviations = 4.0

fn Crowd.blends_into(self, other: Crowd, least: Int) -> Bool {
  // A small crowd can have a gap by chance, so means that are themselves alike need no more test.
  if likeness(@center.pole, other.center.pole) >= least { return true }

  gap = @center.pole.vector() - turned_to(other.center.pole, @center.pole).vector()
  axis = gap / gap.length()
  scatter = @scatter_along(axis) + other.scatter_along(axis)
  deviation = (scatter / F64(@poles.size + other.poles.size)).sqrt()
  gap.length() < distinct_deviations * deviation
}

// Adds up the squares of the poles' distances from their center along `axis`.
fn Crowd.scatter_along(self, axis: Vec3<F64>) -> F64 {
  middle = @center.pole
  @poles.sum(pole => (turned_to(pole, middle).vector() - middle.vector()).dot(axis).powi(2))
}

fn turned_to(pole: Pole, guide: Pole) -> Pole {
  if pole.dot(guide) < 0 { pole.opposite() } else { pole }
}

// Each pole is first turned to the side that `guide` is on. Otherwise steep planes that slope
// opposite ways would cancel out, and leave a flat mean.
fn mean(poles: [Pole], guide: Pole) -> Pole {
  turned = poles.map(pole => turned_to(pole, guide))
  upper_side(
    Pole.along(
      vec3(
        F64(turned.sum(pole => pole.east)),
        F64(turned.sum(pole => pole.north)),
        F64(turned.sum(pole => pole.up)),
      )
    )
  )
}
