import random
import vectors { Vec3, vec3 }
import ./samples { Plane, pole_of }

fn grouped(planes: [Plane], quorum: Quorum = 3) -> Grouping {
  Grouping.of(planes.map(pole_of), 20.0, quorum)
}

fn Grouping.means(self) -> List<Text> { @centers.map(center => center.orientation().notation()) }

fn Grouping.listing(self) -> List<List<Size>> { @groups().map(group => @members(group)) }

test "the largest family comes first, and a stray fracture is ungrouped" {
  grouping =
    grouped([(200, 28), (355, 60), (200, 30), (0, 60), (95, 80), (5, 60), (200, 32), (360, 60)])
  expect grouping.means() == ["000/60", "200/30"]
  expect grouping.listing() == [[1, 3, 5, 7], [0, 2, 6], [4]]
}

test "steep fractures that slope opposite ways make one steep family" {
  one_way = each(0..360)
  other_way = (one_way + 180) % 360
  grouping = grouped([(one_way, 84), (other_way, 87), (one_way, 86), (other_way, 87)])
  expect grouping.means() == ["{one_way.zero_pad(3)}/89"]
  expect grouping.listing() == [[0, 1, 2, 3], []]
}

test "gentler fractures that slope opposite ways make two families" {
  expect grouped([(90, 60), (270, 60), (90, 62), (270, 62)], quorum: 2).means().sorted()
    == ["090/61", "270/61"]
}

test "nearly flat fractures are alike, whichever way they slope" {
  expect grouped([(0, 4), (120, 4), (240, 4)]).listing() == [[0, 1, 2], []]
}

test "too few fractures make no family" {
  expect grouped([]).listing() == [[]]
  expect grouped([(10, 50), (10, 50)]).listing() == [[0, 1]]
}

// The angle between two planes in degrees, by the spherical law of cosines.
fn degrees_between(plane: Plane, other: Orientation) -> F64 {
  (a, b) = (F64(plane.1).to_radians(), other.dip.to_radians())
  turn = (F64(plane.0) - other.direction).to_radians()
  min((a.cos() * b.cos() + a.sin() * b.sin() * turn.cos()).abs(), 1.0).acos().to_degrees()
}

fn degrees_apart(a: Vec3<F64>, b: Vec3<F64>) -> F64 { min(a.dot(b).abs(), 1.0).acos().to_degrees() }

fn Grouping.degrees_to_nearest(self, pole: Vec3<F64>) -> F64 {
  @centers.map(center => degrees_apart(pole, center.vector())).min() else F64.infinity()
}

fn mean_of(poles: [Vec3<F64>], side: Vec3<F64>) -> Vec3<F64> {
  var sum = vec3(0.0, 0.0, 0.0)
  for pole in poles {
    sum += if pole.dot(side) < 0.0 { -pole } else { pole }
  }

  sum.normalize() else panic("a mean needs a pole")
}

test "each fracture is listed once, and each family is tight and has a quorum" (
  planes: List<Plane>,
) {
  grouping = grouped(planes)
  expect grouping.listing().flat_map(members => members).sorted()
    == List.filled_by(planes.size, at => at)
  for index, center in grouping.centers {
    members = grouping.members(:family(index))
    expect members.size >= 3
    expect members.all(at => degrees_between(planes[at], center.orientation()) < 20.001)
  }
}

test "the order of the readings doesn't matter" (planes: List<Plane>) {
  expect grouped(planes.reversed()).group_of == grouped(planes).group_of.reversed()
}

test "three scattered families are found among strays" {
  var rng = random.new(each(0..10)), planes = List<Plane>()
  for _ in 0..100 {
    planes.push((rng.between(30, 50), rng.between(25, 45)))
    planes.push((rng.between(200, 220), rng.between(55, 75)))
    planes.push((rng.between(110, 130) + 180 * rng.below(2), rng.between(80, 90)))
  }

  for _ in 0..40 { planes.push((rng.below(360), rng.below(90))) }
  grouping = grouped(planes, usual_quorum(planes.size))
  expect grouping.centers.size == 3
  for at in 0..300 {
    expect grouping.group_of[at] is :family(_)
      and grouping.group_of[at] == grouping.group_of[at % 3]
  }
}

expect [0, 60, 61, 1000].map(count => usual_quorum(count)) == [3, 3, 4, 50]

// The first family takes the last plane in, and then moves away from it as it settles.
test "fractures that a family leaves behind make their own, unless they're too near" {
  planes: List<Plane> = [
    (0, 38),
    (40, 74),
    (0, 12),
    (0, 50),
    (40, 80),
    (25, 30),
    (15, 48),
    (25, 36),
    (0, 22),
    (55, 40),
  ]
  for grouping in [grouped(planes, quorum: 1), grouped(planes + planes + planes)] {
    expect grouping.members(:ungrouped).all(at => {
      grouping.degrees_to_nearest(pole_of(planes[at % planes.size]).vector()) < 30.0
    })
  }
}

// These are close enough together that families compete for them.
fn crowded_planes(seed: Int) -> List<Plane> {
  var rng = random.new(seed)
  List.filled_by(rng.between(3, 40), _ => (5 * rng.below(18), 90 - 2 * rng.below(40)))
}

test "where families compete, each has a quorum, is no larger than the last, and has its true mean" {
  (planes, quorum) = (crowded_planes(each(0..400)), each(1, 3, 5))
  grouping = grouped(planes, quorum)
  var last_size = planes.size
  for index, center in grouping.centers {
    members = grouping.members(:family(index)).map(at => planes[at])
    expect quorum <= members.size <= last_size
    last_size = members.size
    expect members.all(plane => degrees_between(plane, center.orientation()) < 20.001)
  }

  expect grouping.has_true_means(planes.map(pole_of))
}

// A plain model. It gives each plane to the nearest mean within 20 degrees, and moves each mean to
// that of its members, until they rest. Returns those means, if the rules allow such families.
fn settled_means(starts: [Pole], planes: [Plane], quorum: Quorum) -> List<Vec3<F64>>? {
  poles = planes.map(plane => pole_of(plane).vector())
  var means = starts.map(start => start.vector())
  loop {
    var members = means.map(_ => List<Vec3<F64>>())
    for pole in poles {
      at = means.find_min_by(mean => degrees_apart(pole, mean)) else panic("there's a mean")
      if degrees_apart(pole, means[at]) < 20.0001 { members[at].push(pole) }
    }

    if members.any(family => family.is_empty()) { return none }
    moved = List.filled_by(means.size, at => mean_of(members[at], means[at]))
    if moved == means {
      is_allowed = members.all(family => family.size >= quorum) and are_at_least_apart(means, 30.0)
      return if is_allowed { means } else { none }
    }

    means = moved
  }
}

fn are_at_least_apart(means: [Vec3<F64>], degrees: F64) -> Bool {
  means.all(mean => means.count(other => degrees_apart(mean, other) < degrees - 1e-4) == 1)
}

fn tight_around(middle: Plane, planes: [Plane]) -> Int {
  planes.count(plane => degrees_between(plane, pole_of(middle).orientation()) < 10.0)
}

test "a tight crowd with a quorum is left ungrouped only if it can't be a family beside the others" {
  (planes, quorum) = (crowded_planes(each(0..400)), each(1, 2, 3))
  grouping = grouped(planes, quorum)
  strays = grouping.members(:ungrouped).map(at => planes[at])
  for stray in strays {
    crowd = strays.count(other => degrees_between(other, pole_of(stray).orientation()) < 17.0)
    if crowd < quorum { continue }
    means = settled_means(grouping.centers + [pole_of(stray)], planes, quorum) else continue

    // Nor can it be one if that would push out any of a larger tight set.
    pushed_out =
      planes.filter(plane => not strays.has(plane) and families_of([plane], means).is_empty())
    expect pushed_out.any(plane => tight_around(plane, planes) > tight_around(stray, planes))
  }
}

test "neither the rows' order nor the side that a vertical fracture is read from changes a family" {
  planes = crowded_planes(each(0..400))
  turned: List<Plane> = planes.map(((direction, dip)) => {
    (if dip == 90 { direction + 180 } else { direction }, dip)
  })

  expect grouped(turned.reversed()).group_of == grouped(planes).group_of.reversed()
  expect grouped(turned.reversed()).means() == grouped(planes).means()
}

// The first three would make as good a family as the last three.
test "vertical fractures make the same family from whichever side each is read, even in a tie" {
  planes: List<Plane> = [
    (each(0, 180), 90),
    (each(19, 199), 90),
    (each(38, 218), 90),
    (each(57, 237), 90),
  ]
  expect grouped(planes).listing() == grouped([(0, 90), (19, 90), (38, 90), (57, 90)]).listing()
  expect grouped(planes).members(:family(0)).size == 3
}

test "a scattered steep crowd isn't parted by the way that its fractures slope" {
  directions = [40, 220, 27, 36, 38, 40, 43, 45, 48, 48, 54, 69, 201, 206, 219, 220, 236, 236]
  dips = [89, 89, 77, 82, 87, 76, 80, 79, 80, 85, 86, 75, 82, 79, 84, 83, 77, 88]
  grouping = grouped(List.filled_by(dips.size, at => (directions[at], dips[at])))
  expect grouping.centers.size == 1
  expect grouping.group_of[..2] == [:family(0), :family(0)]
}

// Draws poles from a bell-shaped crowd, whose standard deviation is this many degrees.
fn scattered(edit rng: random.Rng, middle: Plane, degrees: F64, count: Size) -> List<Pole> {
  List.filled_by(count, _ => {
    error = vec3(rng.normal(), rng.normal(), rng.normal()) * degrees.to_radians()
    Pole.along(pole_of(middle).vector() + error)
  })
}

// Returns the family that has all the poles within 8 degrees of `middle`, and its mean there.
fn Grouping.family_at(self, middle: Plane, poles: [Pole]) -> Size {
  family = @centers.find_where(center => degrees_between(middle, center.orientation()) < 6.0)
    else panic("no family has its mean in the middle of the crowd")
  for at, pole in poles {
    if degrees_between(middle, pole.orientation()) < 8.0 { expect @group_of[at] == :family(family) }
  }

  family
}

test "the middle of a scattered crowd is all in the largest family, however the crowd lies" {
  var rng = random.new(each(0..40))
  middle: Plane = (rng.below(360), each(90, 55, 0))
  poles = scattered(edit rng, middle, each(8.0, 10.0, 12.0), each(100, 300))
  expect Grouping.of(poles, 20.0, each(3, 15)).family_at(middle, poles) == 0
}

test "two crowds with a gap between them are each kept whole, and apart" {
  var rng = random.new(each(0..40))
  (direction, apart) = (rng.below(300), each(35, 45, 60))
  one: Plane = (direction, 90)
  other: Plane = (direction + apart, 90)
  poles = scattered(edit rng, one, 7.0, 100) + scattered(edit rng, other, 7.0, each(30, 100))
  grouping = Grouping.of(poles, 20.0, 3)
  expect grouping.family_at(one, poles) != grouping.family_at(other, poles)
}

fn Grouping.has_true_means(self, poles: [Pole]) -> Bool {
  for index, center in @centers {
    members = @members(:family(index)).map(at => poles[at].vector())
    if mean_of(members, members[0]).cross(center.vector()).length() > 1e-8 { return false }
  }

  true
}

// These fan out ever more thinly, so their centers creep for a long time.
test "families are numbered from the largest even if they're slow to come to rest" {
  poles = List.filled_by(10_000, at => {
    share = F64(at) / 10_000.0
    Orientation { direction: 90.0 * share * (1.0 + share), dip: 90.0 }.pole()
  })

  grouping = Grouping.of(poles, 5.0, 3)
  sizes = grouping.listing()[..grouping.centers.size].map(members => members.size)
  expect sizes == sizes.sorted().reversed()
  expect grouping.has_true_means(poles)
}

test "fractures that dip 80 degrees opposite ways are alike, whatever their strike" {
  one_way = each(0..180)
  planes: List<Plane> = [(one_way, 80), (one_way + 180, 80)]
  expect grouped(planes + planes).listing() == [[0, 1, 2, 3], []]
}

test "no two families are nearer than one and a half spreads" {
  (planes, spread) = (crowded_planes(each(0..100)), each(5.0, 12.5, 20.0, 45.0, 61.0, 89.0))
  grouping = Grouping.of(planes.map(pole_of), spread, each(1, 3))
  expect are_at_least_apart(grouping.centers.map(center => center.vector()), 1.5 * spread)
}

// Draws 100 surveys, and returns how many families each has with the usual options.
fn family_counts(draw: fn(edit random.Rng) -> List<Pole>) -> List<Int> {
  List.filled_by(100, seed => {
    var rng = random.new(seed)
    poles = draw(edit rng)
    Grouping.of(poles, 20.0, usual_quorum(poles.size)).centers.size
  })
}

test "one scattered set makes one family in 95 of 100 surveys" {
  middle: Plane = each((40, 88), (100, 55), (0, 0))
  counts = family_counts((edit rng) => scattered(edit rng, middle, 10.0, 60))
  expect counts.count(families => families == 1) >= 95
}

test "two scattered sets 40 degrees apart make two families in 95 of 100 surveys" {
  pair: (Plane, Plane) = each(((40, 90), (80, 90)), ((100, 30), (100, 70)), ((90, 70), (270, 70)))
  counts = family_counts((edit rng) => {
    scattered(edit rng, pair.0, 9.0, 60) + scattered(edit rng, pair.1, 9.0, 20)
  })

  expect counts.count(families => families == 2) >= 95
}

// A plane that has tipped past the vertical slopes the other way.
fn tipped(direction: Int, degrees: Int) -> Plane {
  if degrees <= 90 { (direction, degrees) } else { ((direction + 180) % 360, 180 - degrees) }
}

test "two tight sets that are just far enough apart stay two families, whatever their strike" {
  (direction, dip, spread) = (each(0..360), each(25, 75), each(2, 20, 60))
  apart = spread * 3 / 2
  planes = [dip - 1, dip, dip + 1, dip + apart, dip + apart, dip + apart].map(
    degrees => tipped(direction, degrees)
  )
  expect Grouping.of(planes.map(pole_of), F64(spread), 3).listing().sorted()
    == [[], [0, 1, 2], [3, 4, 5]]
}

// Either set could take the last plane, but it would draw the farther one too near to the other.
test "a stray between two sets doesn't join them" {
  (nearer, farther, stray) = each((40, 74, 55), (74, 40, 59))
  planes = [nearer, nearer, nearer, farther, farther, farther, stray].map(dip => tipped(0, dip))
  expect grouped(planes).listing() == [[0, 1, 2, 6], [3, 4, 5], []]
}

// If the larger set took all three, its mean would leave no room for the smaller.
test "two sets with several strays between them stay two families" {
  planes = List.filled(8, tipped(100, 75))
    + List.filled(6, tipped(100, 40))
    + [tipped(100, 58), tipped(100, 54), tipped(116, 59)]
  expect grouped(planes).group_of[..14]
    == List.filled(8, Group.family(0)) + List.filled(6, Group.family(1))
}

test "a large survey keeps its sets apart, and doesn't lose a small one" {
  var rng = random.new(each(0..3))
  poles = scattered(edit rng, (40, 90), 9.0, 3000)
    + scattered(edit rng, (80, 90), 9.0, 1000)
    + scattered(edit rng, (0, 0), 1.0, 20)
  grouping = Grouping.of(poles, 20.0, 20)
  expect grouping.centers.size == 3
  middles: List<Plane> = [(40, 90), (80, 90), (0, 0)]
  for index, middle in middles { expect grouping.family_at(middle, poles) == index }
  expect grouping.has_true_means(poles)
  expect Grouping.of(poles.reversed(), 20.0, 20).group_of == grouping.group_of.reversed()
}

test "two sets that are too near for two families are taken together, or else the larger is kept" {
  (direction, dip, apart) = (each(0, 45, 237), each(10, 77), each(15, 21, 24, 27, 29))
  (count, other_count, quorum) = (each(1, 2, 3, 9), each(1, 2, 4, 7), each(1, 3, 5, 10))
  planes = List.filled(count, tipped(direction, dip))
    + List.filled(other_count, tipped(direction, dip + apart))
  poles = planes.map(plane => pole_of(plane).vector())
  fits = poles.map(pole => degrees_apart(pole, mean_of(poles, poles[0])) <= 20.0)
  are_enough = fits.count(does_fit => does_fit) >= quorum
  expect grouped(planes, quorum).group_of
    == fits.map(does_fit => if does_fit and are_enough { Group.family(0) } else { :ungrouped })
}

test "two small sets that are far enough apart aren't taken together" {
  (direction, apart) = (each(0..360), each(30, 35))
  planes: List<Plane> = [tipped(direction, 75), tipped(direction, 75 + apart)]
  expect grouped(planes + planes).listing() == [[0, 1, 2, 3]]
}

test "three sets that are near each other make a family, though no two are enough" {
  planes: List<Plane> = [(0, 16), (120, 16), (240, 16)]
  expect grouped(planes + planes, quorum: 5).listing() == [[0, 1, 2, 3, 4, 5], []]
}

// The pair at 44 is nearest to the large set, whose mean they can't move enough to join it.
test "what one family leaves over goes to another that can take it" {
  count = each(1, 2, 3, 4)
  dips = List.filled(20, 20) + [44, 44] + List.filled(count, 70)
  expect grouped(dips.map(dip => tipped(100, dip))).listing().map(members => members.size)
    == [20, 2 + count, 0]
}

test "a tight set is never kept out by families that are all smaller" {
  var rng = random.new(each(0..1000))
  sets = List.filled_by(rng.between(2, 7), _ => {
    List.filled(rng.between(1, 13), tipped(rng.below(70), rng.between(30, 100)))
  })

  planes = sets.flat_map(set => set)
  grouping = grouped(planes, each(1, 3))
  for at in grouping.members(:ungrouped) {
    // The families are in order, so this is the largest whose spread overlaps the set's.
    rival = grouping.centers.find_where(
      center => degrees_between(planes[at], center.orientation()) < 40.0
    ) else continue
    expect grouping.members(:family(rival)).size >= planes.count(plane => plane == planes[at])
  }
}

// The set of three has room only once the first family has moved away, to take in 016/41.
test "a set takes the place of a smaller one when there's room for either" {
  planes = List.filled(9, tipped(15, 61))
    + [tipped(16, 41)]
    + List.filled(3, tipped(30, 86))
    + List.filled(2, tipped(48, 73))
  expect grouped(planes, quorum: 1).listing()[1..] == [[10, 11, 12], [13, 14]]
}

test "a set that straddles the vertical is taken together with its neighbor" {
  expect grouped([(90, 90), (270, 88), (90, 67), (90, 67)]).means() == ["090/79"]
}

test "near sets make the same family however far they're all tipped over" {
  (direction, tilt) = (each(0, 90, 217), each(0..150))
  planes = [0, 1, 5, 24, 28, 29].map(dip => tipped(direction, tilt + dip))
  grouping = grouped(planes, quorum: 6)
  expect grouping.listing() == [[0, 1, 2, 3, 4, 5], []]
  expect grouping.has_true_means(planes.map(pole_of))
}

// Returns a pole that's this many degrees from another, in any direction.
fn swung(edit rng: random.Rng, pole: Vec3<F64>, degrees: F64) -> Vec3<F64> {
  aside = pole.cross(vec3(rng.normal(), rng.normal(), rng.normal())).normalize_or_zero()
  pole * degrees.to_radians().cos() + aside * degrees.to_radians().sin()
}

fn plane_of(pole: Vec3<F64>) -> Plane {
  lie = Pole.along(pole).orientation()
  (lie.direction.round().to_int_clamped(0, 360), lie.dip.round().to_int_clamped(0, 90))
}

// Draws three or four tight sets. The first is too near each of the others, or only just not.
fn rival_sets(edit rng: random.Rng) -> List<List<Plane>> {
  var middles: List<Vec3<F64>> = [pole_of((rng.below(360), rng.below(91))).vector()]
  count = 3 + rng.below(2)
  while middles.size < count {
    degrees = 23.0 + 10.0 * rng.float()
    middle = swung(edit rng, middles[0], degrees)
    if middles.all(other => degrees_apart(other, middle) > 22.0) { middles.push(middle) }
  }

  middles.map(middle => List.filled_by(3 + rng.below(6), _ => {
    degrees = 4.0 * rng.float()
    plane_of(swung(edit rng, middle, degrees))
  }))
}

// Returns the means of each grouping that comes of dealing whole sets out to families, or to none.
fn allowed_groupings(sets: [List<Plane>]) -> List<List<Vec3<F64>>> {
  var deals: List<List<List<Plane>>> = [[]]
  for set in sets {
    for deal in copy deals {
      deals.push(deal + [set])
      for at in 0..deal.size {
        var joined = copy deal
        joined[at] += set
        deals.push(joined)
      }
    }
  }

  deals[1..].filter_map(deal => {
    starts = deal.map(family => Pole.along(middle_of(family)))
    settled_means(starts, sets.flat_map(set => set), 3)
  })
}

// Returns the family of each plane that has one.
fn families_of(planes: [Plane], means: [Vec3<F64>]) -> List<Size> {
  planes.map(plane => pole_of(plane).vector()).filter_map(pole => {
    at = try means.find_min_by(mean => degrees_apart(pole, mean))
    if degrees_apart(pole, means[at]) < 20.0001 { at } else { none }
  })
}

fn middle_of(set: [Plane]) -> Vec3<F64> {
  mean_of(set.map(plane => pole_of(plane).vector()), pole_of(set[0]).vector())
}

// A set's peers are those that are at least as large. They may keep it out if they're too near it,
// singly or as a family. Otherwise any grouping that has it must cost them a member or a family.
test "a tight set is never left ungrouped for the sake of sets that are each smaller" {
  var rng = random.new(each(0..1500))
  sets = rival_sets(edit rng)
  means = grouped(sets.flat_map(set => set)).centers.map(center => center.vector())
  for set in sets {
    if families_of(set, means).size == set.size { continue }
    peers = sets.filter(other => other != set and other.size >= set.size)
    kept = peers.filter(peer => not families_of(peer, means).is_empty())
    held = kept.flat_map(peer => peer)
    rivals = kept + held.group_by(plane => families_of([plane], means)).values()
    if rivals.any(rival => degrees_apart(middle_of(rival), middle_of(set)) < 30.0) { continue }

    for other in allowed_groupings(sets) {
      (now, then) = (families_of(held, means), families_of(held, other))
      expect families_of(set, other).size < set.size
        or then.size < now.size
        or Set.of(then).size < Set.of(now).size
    }
  }
}

test "the largest tight set is grouped however often each reading is repeated, and among strays" {
  var rng = random.new(each(0..300))
  (sets, copies) = (rival_sets(edit rng).sorted_by(set => -set.size), each(10, 200))
  largest = sets[0] + [sets[0][0]]
  once = largest + sets[1..].flat_map(set => set)
  strays: List<Plane> = List.filled_by(5, _ => (rng.below(360), rng.below(91)))
  grouping = grouped(once.flat_map(plane => List.filled(copies, plane)) + strays)
  expect families_of(largest, grouping.centers.map(center => center.vector())).size == largest.size
}

test "two smaller sets that are close together don't count as one larger set" {
  sets: List<List<Plane>> = [
    [(229, 55), (229, 59), (229, 54), (227, 57), (227, 58), (231, 61)],
    [(200, 68), (205, 78), (199, 70), (201, 72), (203, 71)],
    [(212, 85), (209, 85), (212, 87), (213, 88)],
  ]
  expect not grouped(sets.flat_map(set => set)).group_of[..sets[0].size].has(:ungrouped)
}
