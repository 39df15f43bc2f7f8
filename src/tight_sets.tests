// Which sets become families when they compete. The helpers and the plain model are in
// families.tests.
import random
import vectors { Vec3, vec3 }
import server/scenarios
import ./families {
  Group, Grouping, crowded_planes, degrees_apart, degrees_between, degrees_to_nearest, families_of,
  grouped, groups_of, has_true_means, listing_of, mean_of, means_of, settled_means, tipped,
}
import ./main { with_tool }
import ./orientation { Pole }
import ./samples { Plane, pole_of }

// ---- Sets that are far enough apart stay apart ----

test "two tight sets are two families only if they're one and a half spreads apart" with scenarios {
  (dip, options, expected) = each(
    (40, "", "Family 1, mean 100/70: 1 2 3 4; Family 2, mean 100/40: 5 6 7"),
    (42, "", "Family 1, mean 100/58: 1 2 3 4 5 6 7"),
    (42, "--spread 15", "Family 1, mean 100/70: 1 2 3 4; Family 2, mean 100/42: 5 6 7"),
  )
  orientations = "100/70 ".repeat(4) + "100/{dip} ".repeat(3)
  with_tool(() => {
    expect groups_of(orientations, options).join("; ") == expected
  })
}

test "two tight sets that are just far enough apart stay two families, whatever their strike" {
  (direction, dip, spread) = (each(0..360), each(25, 75), each(2, 20, 60))
  apart = spread * 3 / 2
  planes = [dip - 1, dip, dip + 1, dip + apart, dip + apart, dip + apart].map(
    degrees => tipped(direction, degrees)
  )
  expect listing_of(Grouping.of(planes.map(pole_of), F64(spread), 3)).sorted()
    == [[], [0, 1, 2], [3, 4, 5]]
}

test "two small sets that are far enough apart aren't taken together" {
  (direction, apart) = (each(0..360), each(30, 35))
  planes: List<Plane> = [tipped(direction, 75), tipped(direction, 75 + apart)]
  expect listing_of(grouped(planes + planes)) == [[0, 1, 2, 3]]
}

// Either set could take the last plane, but it would draw the farther one too near to the other.
test "a stray between two sets doesn't join them" {
  (nearer, farther, stray) = each((40, 74, 55), (74, 40, 59))
  planes = [nearer, nearer, nearer, farther, farther, farther, stray].map(dip => tipped(0, dip))
  expect listing_of(grouped(planes)) == [[0, 1, 2, 6], [3, 4, 5], []]
}

// If the larger set took all three, its mean would leave no room for the smaller.
test "two sets with several strays between them stay two families" {
  planes = List.filled(8, tipped(100, 75))
    + List.filled(6, tipped(100, 40))
    + [tipped(100, 58), tipped(100, 54), tipped(116, 59)]
  expect grouped(planes).group_of[..14]
    == List.filled(8, Group.family(0)) + List.filled(6, Group.family(1))
}

// ---- Sets that are too near are taken together ----

test "two sets that are too near for two families are taken together, or else the larger is kept" {
  (direction, dip, apart) = (each(0, 45, 237), each(10, 77), each(15, 21, 24, 27, 29))
  (count, other_count, quorum) = (each(1, 2, 3, 9), each(1, 2, 4, 7), each(1, 3, 5, 10))
  planes = List.filled(count, tipped(direction, dip))
    + List.filled(other_count, tipped(direction, dip + apart))
  poles = planes.map(plane => pole_of(plane).vector())
  fits = poles.map(pole => degrees_apart(pole, mean_of(poles, poles[0])) <= 20.0)
  are_enough = fits.count(does_fit => does_fit) >= quorum
  expect grouped(planes, quorum).group_of
    == fits.map(does_fit => if does_fit and are_enough { Group.family(0) } else { :ungrouped })
}

test "three sets that are near each other make a family, though no two are enough" {
  planes: List<Plane> = [(0, 16), (120, 16), (240, 16)]
  expect listing_of(grouped(planes + planes, quorum: 5)) == [[0, 1, 2, 3, 4, 5], []]
}

test "a small set that bridges two larger ones joins them, if they all fit in one family"
    with scenarios {
  with_tool(() => {
    expect groups_of("100/40 ".repeat(8) + "100/75 ".repeat(6) + "100/58 ".repeat(3))
      == ["Family 1, mean 100/55: 1 2 3 4 5 6 7 8 9 10 11 12 13 14 15 16 17"]
  })
}

test "a set that straddles the vertical is taken together with its neighbor" {
  expect means_of(grouped([(90, 90), (270, 88), (90, 67), (90, 67)])) == ["090/79"]
}

test "near sets make the same family however far they're all tipped over" {
  (direction, tilt) = (each(0, 90, 217), each(0..150))
  planes = [0, 1, 5, 24, 28, 29].map(dip => tipped(direction, tilt + dip))
  grouping = grouped(planes, quorum: 6)
  expect listing_of(grouping) == [[0, 1, 2, 3, 4, 5], []]
  expect has_true_means(grouping, planes.map(pole_of))
}

// The pair at 44 is nearest to the large set, whose mean they can't move enough to join it.
test "what one family leaves over goes to another that can take it" {
  count = each(1, 2, 3, 4)
  dips = List.filled(20, 20) + [44, 44] + List.filled(count, 70)
  expect listing_of(grouped(dips.map(dip => tipped(100, dip)))).map(members => members.size)
    == [20, 2 + count, 0]
}

// ---- A crowd is ungrouped only if there is no room for it ----

test "a fracture that's too near a family isn't one, even with --min-family 1" with scenarios {
  with_tool(() => {
    expect groups_of("100/40 ".repeat(6) + "100/66 280/60", "--min-family 1")
      == ["Family 1, mean 100/40: 1 2 3 4 5 6", "Family 2, mean 280/60: 8", "Ungrouped: 7"]
  })
}

// The first family takes the last plane in, and then moves away from it as it settles.
test "fractures that a family leaves behind make their own, unless they're too near" {
  planes: List<Plane> = [
    (0, 38),
    (40, 74),
    (0, 12),
    (0, 50),
    (40, 80),
    (25, 30),
    (15, 48),
    (25, 36),
    (0, 22),
    (55, 40),
  ]
  for grouping in [grouped(planes, quorum: 1), grouped(planes + planes + planes)] {
    expect grouping.members(:ungrouped).all(at => {
      degrees_to_nearest(grouping, pole_of(planes[at % planes.size]).vector()) < 30.0
    })
  }
}

fn tight_around(middle: Plane, planes: [Plane]) -> Int {
  planes.count(plane => degrees_between(plane, pole_of(middle).orientation()) < 10.0)
}

test "a tight crowd with a quorum is left ungrouped only if it can't be a family beside the others" {
  (planes, quorum) = (crowded_planes(each(0..400)), each(1, 2, 3))
  grouping = grouped(planes, quorum)
  strays = grouping.members(:ungrouped).map(at => planes[at])
  for stray in strays {
    crowd = strays.count(other => degrees_between(other, pole_of(stray).orientation()) < 17.0)
    if crowd < quorum { continue }
    means = settled_means(grouping.centers + [pole_of(stray)], planes, quorum) else continue

    // Nor can it be one if that would push out any of a larger tight set.
    pushed_out =
      planes.filter(plane => not strays.has(plane) and families_of([plane], means).is_empty())
    expect pushed_out.any(plane => tight_around(plane, planes) > tight_around(stray, planes))
  }
}

// ---- Smaller sets don't keep out a larger one ----

test "the main set isn't left ungrouped to make two families of small ones" with scenarios {
  orientations = """
    133/65 133/65 135/70 136/63 129/62 131/69 129/66
    139/88 318/90 317/85
    105/69 109/71 106/66
    """
  with_tool(() => {
    expect groups_of(orientations)
      == ["Family 1, mean 125/66: 1 2 3 4 5 6 7 11 12 13", "Ungrouped: 8 9 10"]
  })
}

test "a set of three doesn't keep out a set of four" with scenarios {
  with_tool(() => {
    expect groups_of("084/43 094/35 090/36 095/43 125/49 130/48 130/48 103/73 104/74 104/65")
      == ["Family 1, mean 091/39: 1 2 3 4", "Family 2, mean 104/71: 8 9 10", "Ungrouped: 5 6 7"]
  })
}

test "a set between two others is kept just if it's larger than they are" with scenarios {
  with_tool(() => {
    expect groups_of("100/49 ".repeat(7) + "100/20 ".repeat(3) + "100/78 ".repeat(3))
      == ["Family 1, mean 100/49: 1 2 3 4 5 6 7", "Ungrouped: 8 9 10 11 12 13"]
    expect groups_of("100/49 ".repeat(3) + "100/20 ".repeat(8) + "100/78 ".repeat(7)) == [
      "Family 1, mean 100/20: 4 5 6 7 8 9 10 11",
      "Family 2, mean 100/78: 12 13 14 15 16 17 18",
      "Ungrouped: 1 2 3",
    ]
  })
}

// The set of three has room only once the first family has moved away, to take in 016/41.
test "a set takes the place of a smaller one when there's room for either" {
  planes = List.filled(9, tipped(15, 61))
    + [tipped(16, 41)]
    + List.filled(3, tipped(30, 86))
    + List.filled(2, tipped(48, 73))
  expect listing_of(grouped(planes, quorum: 1))[1..] == [[10, 11, 12], [13, 14]]
}

test "two smaller sets that are close together don't count as one larger set" {
  sets: List<List<Plane>> = [
    [(229, 55), (229, 59), (229, 54), (227, 57), (227, 58), (231, 61)],
    [(200, 68), (205, 78), (199, 70), (201, 72), (203, 71)],
    [(212, 85), (209, 85), (212, 87), (213, 88)],
  ]
  expect not grouped(sets.flat_map(set => set)).group_of[..sets[0].size].has(:ungrouped)
}

test "a tight set is never kept out by families that are all smaller" {
  var rng = random.new(each(0..1000))
  sets = List.filled_by(rng.between(2, 7), _ => {
    List.filled(rng.between(1, 13), tipped(rng.below(70), rng.between(30, 100)))
  })

  planes = sets.flat_map(set => set)
  grouping = grouped(planes, each(1, 3))
  for at in grouping.members(:ungrouped) {
    // The families are in order, so this is the largest whose spread overlaps the set's.
    rival = grouping.centers.find_where(
      center => degrees_between(planes[at], center.orientation()) < 40.0
    ) else continue
    expect grouping.members(:family(rival)).size >= planes.count(plane => plane == planes[at])
  }
}

// Returns a pole that's this many degrees from another, in any direction.
fn swung(edit rng: random.Rng, pole: Vec3<F64>, degrees: F64) -> Vec3<F64> {
  aside = pole.cross(vec3(rng.normal(), rng.normal(), rng.normal())).normalize_or_zero()
  pole * degrees.to_radians().cos() + aside * degrees.to_radians().sin()
}

fn plane_of(pole: Vec3<F64>) -> Plane {
  lie = Pole.along(pole).orientation()
  (lie.direction.round().to_int_clamped(0, 360), lie.dip.round().to_int_clamped(0, 90))
}

// Draws three or four tight sets. The first is too near each of the others, or only just not.
fn rival_sets(edit rng: random.Rng) -> List<List<Plane>> {
  var middles: List<Vec3<F64>> = [pole_of((rng.below(360), rng.below(91))).vector()]
  count = 3 + rng.below(2)
  while middles.size < count {
    degrees = 23.0 + 10.0 * rng.float()
    middle = swung(edit rng, middles[0], degrees)
    if middles.all(other => degrees_apart(other, middle) > 22.0) { middles.push(middle) }
  }

  middles.map(middle => List.filled_by(3 + rng.below(6), _ => {
    degrees = 4.0 * rng.float()
    plane_of(swung(edit rng, middle, degrees))
  }))
}

// Returns the means of each grouping that comes of dealing whole sets out to families, or to none.
fn allowed_groupings(sets: [List<Plane>]) -> List<List<Vec3<F64>>> {
  var deals: List<List<List<Plane>>> = [[]]
  for set in sets {
    for deal in copy deals {
      deals.push(deal + [set])
      for at in 0..deal.size {
        var joined = copy deal
        joined[at] += set
        deals.push(joined)
      }
    }
  }

  deals[1..].filter_map(deal => {
    starts = deal.map(family => Pole.along(middle_of(family)))
    settled_means(starts, sets.flat_map(set => set), 3)
  })
}

fn middle_of(set: [Plane]) -> Vec3<F64> {
  mean_of(set.map(plane => pole_of(plane).vector()), pole_of(set[0]).vector())
}

// A set's peers are those that are at least as large. They may keep it out if they're too near it,
// singly or as a family. Otherwise any grouping that has it must cost them a member or a family.
test "a tight set is never left ungrouped for the sake of sets that are each smaller" {
  var rng = random.new(each(0..1500))
  sets = rival_sets(edit rng)
  means = grouped(sets.flat_map(set => set)).centers.map(center => center.vector())
  for set in sets {
    if families_of(set, means).size == set.size { continue }
    peers = sets.filter(other => other != set and other.size >= set.size)
    kept = peers.filter(peer => not families_of(peer, means).is_empty())
    held = kept.flat_map(peer => peer)
    rivals = kept + held.group_by(plane => families_of([plane], means)).values()
    if rivals.any(rival => degrees_apart(middle_of(rival), middle_of(set)) < 30.0) { continue }

    for other in allowed_groupings(sets) {
      (now, then) = (families_of(held, means), families_of(held, other))
      expect families_of(set, other).size < set.size
        or then.size < now.size
        or Set.of(then).size < Set.of(now).size
    }
  }
}

test "the largest tight set is grouped however often each reading is repeated, and among strays" {
  var rng = random.new(each(0..300))
  (sets, copies) = (rival_sets(edit rng).sorted_by(set => -set.size), each(10, 200))
  largest = sets[0] + [sets[0][0]]
  once = largest + sets[1..].flat_map(set => set)
  strays: List<Plane> = List.filled_by(5, _ => (rng.below(360), rng.below(91)))
  grouping = grouped(once.flat_map(plane => List.filled(copies, plane)) + strays)
  expect families_of(largest, grouping.centers.map(center => center.vector())).size == largest.size
}
