// The rules of families, and finding them among scattered readings. Sets that compete for room are
// tested in tight_sets.tests.
import random
import vectors { Vec3, vec3 }
import server/scenarios
import ./main { with_tool }
import ./model { Row, Site }
import ./runs { run_survey }
import ./samples { Plane, pole_of }

pub fn grouped(planes: [Plane], quorum: Quorum = 3) -> Grouping {
  Grouping.of(planes.map(pole_of), 20.0, quorum)
}

// Runs the command on orientations such as "091/57 095/59", whose ids count up from 1. Returns each
// heading in the list, with the ids below it.
pub fn groups_of(orientations: Str, options: Str = "") -> List<Text> {
  var rows = List<Row>()
  for written in orientations.words() {
    [direction, dip] = written.split('/').filter_map(number => number.to_float())
      else panic("an orientation is two numbers")
    rows.push(Row { id: "{rows.size + 1}", chainage: 10.0, place: "crown", dip, direction })
  }

  var groups = Map<Text, Text>()
  for id, listed in run_survey(Site {}, rows, "--from 140 {options}").listed {
    groups.get_or_insert(listed.group, "{listed.group}:").add(" {id}")
  }

  groups.values()
}

pub fn means_of(grouping: Grouping) -> List<Text> {
  grouping.centers.map(center => center.orientation().notation())
}

pub fn listing_of(grouping: Grouping) -> List<List<Size>> {
  grouping.groups().map(group => grouping.members(group))
}

// A plane that has tipped past the vertical slopes the other way.
pub fn tipped(direction: Int, degrees: Int) -> Plane {
  if degrees <= 90 { (direction, degrees) } else { ((direction + 180) % 360, 180 - degrees) }
}

// These are close enough together that families compete for them.
pub fn crowded_planes(seed: Int) -> List<Plane> {
  var rng = random.new(seed)
  List.filled_by(rng.between(3, 40), _ => (5 * rng.below(18), 90 - 2 * rng.below(40)))
}

// ---- A plain model ----

// The angle between two planes in degrees, by the spherical law of cosines.
pub fn degrees_between(plane: Plane, other: Orientation) -> F64 {
  (a, b) = (F64(plane.1).to_radians(), other.dip.to_radians())
  turn = (F64(plane.0) - other.direction).to_radians()
  min((a.cos() * b.cos() + a.sin() * b.sin() * turn.cos()).abs(), 1.0).acos().to_degrees()
}

pub fn degrees_apart(a: Vec3<F64>, b: Vec3<F64>) -> F64 {
  min(a.dot(b).abs(), 1.0).acos().to_degrees()
}

pub fn degrees_to_nearest(grouping: Grouping, pole: Vec3<F64>) -> F64 {
  grouping.centers.map(center => degrees_apart(pole, center.vector())).min() else F64.infinity()
}

pub fn mean_of(poles: [Vec3<F64>], side: Vec3<F64>) -> Vec3<F64> {
  var sum = vec3(0.0, 0.0, 0.0)
  for pole in poles {
    sum += if pole.dot(side) < 0.0 { -pole } else { pole }
  }

  sum.normalize() else panic("a mean needs a pole")
}

pub fn has_true_means(grouping: Grouping, poles: [Pole]) -> Bool {
  for index, center in grouping.centers {
    members = grouping.members(:family(index)).map(at => poles[at].vector())
    if mean_of(members, members[0]).cross(center.vector()).length() > 1e-8 { return false }
  }

  true
}

fn are_at_least_apart(means: [Vec3<F64>], degrees: F64) -> Bool {
  means.all(mean => means.count(other => degrees_apart(mean, other) < degrees - 1e-4) == 1)
}

// Returns the family of each plane that has one.
pub fn families_of(planes: [Plane], means: [Vec3<F64>]) -> List<Size> {
  planes.map(plane => pole_of(plane).vector()).filter_map(pole => {
    at = try means.find_min_by(mean => degrees_apart(pole, mean))
    if degrees_apart(pole, means[at]) < 20.0001 { at } else { none }
  })
}

// Gives each plane to the nearest mean within 20 degrees, and moves each mean to
// that of its members, until they rest. Returns those means, if the rules allow such families.
pub fn settled_means(starts: [Pole], planes: [Plane], quorum: Quorum) -> List<Vec3<F64>>? {
  poles = planes.map(plane => pole_of(plane).vector())
  var means = starts.map(start => start.vector())
  loop {
    var members = means.map(_ => List<Vec3<F64>>())
    for pole in poles {
      at = means.find_min_by(mean => degrees_apart(pole, mean)) else panic("there's a mean")
      if degrees_apart(pole, means[at]) < 20.0001 { members[at].push(pole) }
    }

    if members.any(family => family.is_empty()) { return none }
    moved = List.filled_by(means.size, at => mean_of(members[at], means[at]))
    if moved == means {
      is_allowed = members.all(family => family.size >= quorum) and are_at_least_apart(means, 30.0)
      return if is_allowed { means } else { none }
    }

    means = moved
  }
}

// ---- What every family has ----

test "the largest family comes first, and a stray fracture is ungrouped" {
  grouping =
    grouped([(200, 28), (355, 60), (200, 30), (0, 60), (95, 80), (5, 60), (200, 32), (360, 60)])
  expect means_of(grouping) == ["000/60", "200/30"]
  expect listing_of(grouping) == [[1, 3, 5, 7], [0, 2, 6], [4]]
}

test "each fracture is listed once, and each family is tight and has a quorum" (
  planes: List<Plane>,
) {
  grouping = grouped(planes)
  expect listing_of(grouping).flat_map(members => members).sorted()
    == List.filled_by(planes.size, at => at)
  for index, center in grouping.centers {
    members = grouping.members(:family(index))
    expect members.size >= 3
    expect members.all(at => degrees_between(planes[at], center.orientation()) < 20.001)
  }
}

test "a fracture between two families is listed with the nearer" with scenarios {
  dips = [26, 28, 28, 31, 38, 39, 44, 44, 47, 56, 61, 62, 65, 78, 84]
  with_tool(() => {
    expect groups_of(dips.map(dip => "100/{dip}").join(" "))
      == ["Family 1, mean 100/36: 1 2 3 4 5 6 7 8 9", "Family 2, mean 100/68: 10 11 12 13 14 15"]
  })
}

test "where families compete, each has a quorum, is no larger than the last, and has its true mean" {
  (planes, quorum) = (crowded_planes(each(0..400)), each(1, 3, 5))
  grouping = grouped(planes, quorum)
  var last_size = planes.size
  for index, center in grouping.centers {
    members = grouping.members(:family(index)).map(at => planes[at])
    expect quorum <= members.size <= last_size
    last_size = members.size
    expect members.all(plane => degrees_between(plane, center.orientation()) < 20.001)
  }

  expect has_true_means(grouping, planes.map(pole_of))
}

// These fan out ever more thinly, so their centers creep for a long time.
test "families are numbered from the largest even if they're slow to come to rest" {
  poles = List.filled_by(10_000, at => {
    share = F64(at) / 10_000.0
    Orientation { direction: 90.0 * share * (1.0 + share), dip: 90.0 }.pole()
  })

  grouping = Grouping.of(poles, 5.0, 3)
  sizes = listing_of(grouping)[..grouping.centers.size].map(members => members.size)
  expect sizes == sizes.sorted().reversed()
  expect has_true_means(grouping, poles)
}

test "no two families are nearer than one and a half spreads" {
  (planes, spread) = (crowded_planes(each(0..100)), each(5.0, 12.5, 20.0, 45.0, 61.0, 89.0))
  grouping = Grouping.of(planes.map(pole_of), spread, each(1, 3))
  expect are_at_least_apart(grouping.centers.map(center => center.vector()), 1.5 * spread)
}

test "too few fractures make no family" {
  expect listing_of(grouped([])) == [[]]
  expect listing_of(grouped([(10, 50), (10, 50)])) == [[0, 1]]
}

expect [0, 60, 61, 1000].map(count => usual_quorum(count)) == [3, 3, 4, 50]

test "three fractures are a family among 60 readings, but not among 61" with scenarios {
  (count, group) = each((60, "Family 2, mean 000/10"), (61, "Ungrouped"))
  rows = List.filled_by(count, at => {
    dip = if at < 3 { 10.0 } else { 80.0 }
    Row { id: "K{at}", chainage: 10.0, place: "crown", dip, direction: 0.0 }
  })

  with_tool(() => {
    expect run_survey(Site {}, rows, "--from 140").listed["K0"].group == group
  })
}

// ---- Fractures that slope opposite ways ----

test "steep fractures that slope opposite ways make one steep family" {
  one_way = each(0..360)
  other_way = (one_way + 180) % 360
  grouping = grouped([(one_way, 84), (other_way, 87), (one_way, 86), (other_way, 87)])
  expect means_of(grouping) == ["{one_way.zero_pad(3)}/89"]
  expect listing_of(grouping) == [[0, 1, 2, 3], []]
}

test "fractures that dip 80 degrees opposite ways are alike, whatever their strike" {
  one_way = each(0..180)
  planes: List<Plane> = [(one_way, 80), (one_way + 180, 80)]
  expect listing_of(grouped(planes + planes)) == [[0, 1, 2, 3], []]
}

test "two pairs of steep fractures that slope opposite ways make one family" with scenarios {
  with_tool(() => {
    expect groups_of("090/77 270/79 090/77 270/79") == ["Family 1, mean 090/89: 1 2 3 4"]
  })
}

test "a scattered steep crowd isn't parted by the way that its fractures slope" {
  directions = [40, 220, 27, 36, 38, 40, 43, 45, 48, 48, 54, 69, 201, 206, 219, 220, 236, 236]
  dips = [89, 89, 77, 82, 87, 76, 80, 79, 80, 85, 86, 75, 82, 79, 84, 83, 77, 88]
  grouping = grouped(List.filled_by(dips.size, at => (directions[at], dips[at])))
  expect grouping.centers.size == 1
  expect grouping.group_of[..2] == [:family(0), :family(0)]
}

test "gentler fractures that slope opposite ways make two families" {
  expect means_of(grouped([(90, 60), (270, 60), (90, 62), (270, 62)], quorum: 2)).sorted()
    == ["090/61", "270/61"]
}

test "nearly flat fractures are alike, whichever way they slope" {
  expect listing_of(grouped([(0, 4), (120, 4), (240, 4)])) == [[0, 1, 2], []]
}

// ---- The readings' order and side don't matter ----

test "the order of the readings doesn't matter" (planes: List<Plane>) {
  expect grouped(planes.reversed()).group_of == grouped(planes).group_of.reversed()
}

test "neither the rows' order nor the side that a vertical fracture is read from changes a family" {
  planes = crowded_planes(each(0..400))
  turned: List<Plane> = planes.map(((direction, dip)) => {
    (if dip == 90 { direction + 180 } else { direction }, dip)
  })

  expect grouped(turned.reversed()).group_of == grouped(planes).group_of.reversed()
  expect means_of(grouped(turned.reversed())) == means_of(grouped(planes))
}

// The first three would make as good a family as the last three.
test "vertical fractures make the same family from whichever side each is read, even in a tie" {
  planes: List<Plane> = [
    (each(0, 180), 90),
    (each(19, 199), 90),
    (each(38, 218), 90),
    (each(57, 237), 90),
  ]
  expect listing_of(grouped(planes)) == listing_of(grouped([(0, 90), (19, 90), (38, 90), (57, 90)]))
  expect grouped(planes).members(:family(0)).size == 3
}

// ---- Scattered sets ----

// Draws poles from a bell-shaped crowd, whose standard deviation is this many degrees.
fn scattered(edit rng: random.Rng, middle: Plane, degrees: F64, count: Size) -> List<Pole> {
  List.filled_by(count, _ => {
    error = vec3(rng.normal(), rng.normal(), rng.normal()) * degrees.to_radians()
    Pole.along(pole_of(middle).vector() + error)
  })
}

// Returns the family that has all the poles within 8 degrees of `middle`, and its mean there.
fn Grouping.family_at(self, middle: Plane, poles: [Pole]) -> Size {
  family = @centers.find_where(center => degrees_between(middle, center.orientation()) < 6.0)
    else panic("no family has its mean in the middle of the crowd")
  for at, pole in poles {
    if degrees_between(middle, pole.orientation()) < 8.0 { expect @group_of[at] == :family(family) }
  }

  family
}

test "three scattered families are found among strays" {
  var rng = random.new(each(0..10)), planes = List<Plane>()
  for _ in 0..100 {
    planes.push((rng.between(30, 50), rng.between(25, 45)))
    planes.push((rng.between(200, 220), rng.between(55, 75)))
    planes.push((rng.between(110, 130) + 180 * rng.below(2), rng.between(80, 90)))
  }

  for _ in 0..40 { planes.push((rng.below(360), rng.below(90))) }
  grouping = grouped(planes, usual_quorum(planes.size))
  expect grouping.centers.size == 3
  for at in 0..300 {
    expect grouping.group_of[at] is :family(_)
      and grouping.group_of[at] == grouping.group_of[at % 3]
  }
}

test "the middle of a scattered crowd is all in the largest family, however the crowd lies" {
  var rng = random.new(each(0..40))
  middle: Plane = (rng.below(360), each(90, 55, 0))
  poles = scattered(edit rng, middle, each(8.0, 10.0, 12.0), each(100, 300))
  expect Grouping.of(poles, 20.0, each(3, 15)).family_at(middle, poles) == 0
}

test "a set's fringe is ungrouped, and not a family of its own" with scenarios {
  orientations = """
    091/57 095/59 082/43 080/56 100/49 095/71 100/61 089/70
    100/52 100/49 077/56 102/78 111/63 123/61 103/44 125/65
    """
  with_tool(() => {
    expect groups_of(orientations)
      == ["Family 1, mean 094/56: 1 2 3 4 5 6 7 8 9 10 11 13 15", "Ungrouped: 12 14 16"]
  })
}

test "two crowds with a gap between them are each kept whole, and apart" {
  var rng = random.new(each(0..40))
  (direction, apart) = (rng.below(300), each(35, 45, 60))
  one: Plane = (direction, 90)
  other: Plane = (direction + apart, 90)
  poles = scattered(edit rng, one, 7.0, 100) + scattered(edit rng, other, 7.0, each(30, 100))
  grouping = Grouping.of(poles, 20.0, 3)
  expect grouping.family_at(one, poles) != grouping.family_at(other, poles)
}

// Draws 100 surveys, and returns how many families each has with the usual options.
fn family_counts(draw: fn(edit random.Rng) -> List<Pole>) -> List<Int> {
  List.filled_by(100, seed => {
    var rng = random.new(seed)
    poles = draw(edit rng)
    Grouping.of(poles, 20.0, usual_quorum(poles.size)).centers.size
  })
}

test "one scattered set makes one family in 95 of 100 surveys" {
  middle: Plane = each((40, 88), (100, 55), (0, 0))
  counts = family_counts((edit rng) => scattered(edit rng, middle, 10.0, 60))
  expect counts.count(families => families == 1) >= 95
}

test "two scattered sets 40 degrees apart make two families in 95 of 100 surveys" {
  pair: (Plane, Plane) = each(((40, 90), (80, 90)), ((100, 30), (100, 70)), ((90, 70), (270, 70)))
  counts = family_counts((edit rng) => {
    scattered(edit rng, pair.0, 9.0, 60) + scattered(edit rng, pair.1, 9.0, 20)
  })

  expect counts.count(families => families == 2) >= 95
}

test "a large survey keeps its sets apart, and doesn't lose a small one" {
  var rng = random.new(each(0..3))
  poles = scattered(edit rng, (40, 90), 9.0, 3000)
    + scattered(edit rng, (80, 90), 9.0, 1000)
    + scattered(edit rng, (0, 0), 1.0, 20)
  grouping = Grouping.of(poles, 20.0, 20)
  expect grouping.centers.size == 3
  middles: List<Plane> = [(40, 90), (80, 90), (0, 0)]
  for index, middle in middles { expect grouping.family_at(middle, poles) == index }
  expect has_true_means(grouping, poles)
  expect Grouping.of(poles.reversed(), 20.0, 20).group_of == grouping.group_of.reversed()
}
