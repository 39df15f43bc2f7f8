// Sees to it that no set of fractures is left ungrouped for the sake of smaller ones. A search that
// only counted families and their members would trade a large set for two small ones.
part of clusters

// Families within this many spreads of a set may move to make room for it.
const room_reach = 3.5

// A place where poles are denser than anywhere close by.
type JointSet {
  grains: List<Crowd>,  // within half the spread of that place
  core: Crowd,          // those grains together
  size: Int,            // of the core, and of the fringe too if the set is scattered
}

// Makes room for each set that the centers leave out. `singles` has a grain for every pole.
fn Search.keep_larger_sets(self, take centers: List<Pole>, singles: [Crowd]) -> List<Pole> {
  sets = @sets()
  crowds = gather(centers, @grains, likeness_at(@spread)).filter(family => family.size > 1)
  for set in sets {
    if set.core.size < @quorum.clamp(2, 3) or @keeps(set, centers) { continue }

    // Two poles are often close by chance, so they only displace families of one.
    if set.core.size == 2 and not @too_near(set.core.center, crowds).is_empty() { continue }
    centers = @make_room(set, sets, centers, singles) else continue
  }

  centers
}

// Returns the sets, largest first.
fn Search.sets(self) -> List<JointSet> {
  // Poles count for less toward the rim, or the densest place could be between two sets.
  (close, rim) = (@likeness_within(0.5), (@spread / 2.0).to_radians().cos())
  densest_first = surroundings(@grains, @spread / 2.0)
    .sorted_by(around => rim * F64(around.size) - around.sum.dot(around.center.vector()))
  var sets = List<JointSet>()
  for at, around in densest_first {
    if densest_first[..at].any(other => likeness(other.center, around.center) >= close) { continue }
    grains = near(around.mean(), @grains, close)
    core = total_near(around.mean(), grains, close)
    sets.push(JointSet { grains, core, size: core.size })
  }

  // A few poles around a core are strays. Many are the fringe of a scattered set.
  in_cores = Set.of(sets.flat_map(set => set.grains.map(grain => grain.center)))
  rest = @grains.filter(grain => not in_cores.has(grain.center))
  for edit set in sets {
    fringe = total_near(set.core.center, rest, likeness_at(@spread)).size
    if 2 * fringe > set.size { set.size += fringe }
  }

  sets.sorted_by(set => -set.size)
}

// Returns the crowd within this many degrees of each grain. Poles that are close are about as steep
// as each other, which saves comparing every pair.
fn surroundings(grains: [Crowd], degrees: F64) -> List<Crowd> {
  (least, margin) = (likeness_at(degrees), (1.1 * degrees).to_radians())
  ordered = grains.sorted_by(grain => grain.center.up.abs())
  heights = ordered.map(grain => grain.center.vector().z.abs())
  List.filled_by(ordered.size, at => {
    from = heights.partition_point(height => height < heights[at] - margin)
    to = heights.partition_point(height => height < heights[at] + margin)
    total_near(ordered[at].center, ordered[from..to], least)
  })
}

// A tight set has to be grouped whole. For a looser one most of the core will do, or else a single
// outlier could cost a whole smaller set its family.
fn Search.keeps(self, set: JointSet, centers: [Pole]) -> Bool {
  grouped = @grouped(set.grains, centers)
  is_tight = total_near(set.core.mean(), set.grains, likeness_at(@spread / 3.0)).size == set.size
  if is_tight { grouped == set.size } else { 2 * grouped > set.core.size }
}

// Returns the best centers that group more of a set, if only smaller sets have to pay for that. The
// sets that are at least as large are its *peers*.
fn Search.make_room(
  self,
  set: JointSet,
  sets: [JointSet],
  centers: [Pole],
  singles: [Crowd],
) -> List<Pole>? {
  middle = set.core.center
  if total_near(middle, @grains, @likeness_within(2.0)).size < @quorum { return none }

  (least, in_reach) = (likeness_at(@spread), @likeness_within(room_reach + 1.0))
  (fixed, movable, free) = @split_around(middle, centers, room_reach)
  others = sets.filter(other => likeness(other.core.center, middle) >= in_reach and other != set)
  held = others
    .filter(other => other.size >= set.size)
    .flat_map(peer => peer.grains)
    .filter(grain => nearest_center(grain.center, movable, least) is not none)
  search = Search { grains: free, spread: @spread, quorum: @quorum, favored: [set.grains, held] }

  // The peers have to find room again before it's worth seeking any for the smaller sets. Only the
  // best option is searched for crowds of strays.
  var options = List<List<Pole>>()
  for forced in search.force_in(set, others, movable) {
    if not @gains(set, movable, forced) { continue }
    bare = search.improve(forced, held)
    if options.has(bare) or not @spares(held, movable, bare) { continue }
    options.push(bare)
    options.push_unique(search.improve(bare, others.map(other => other.core)))
  }

  options.retain(option => @spares(held, movable, option))
  options.sort_by(option => search.merit(option, free))
  options.push(search.improve(try options.last(), free))

  // Centers that rest among the grains can still drift off once the poles are taken singly.
  (_, _, poles) = Search { ..self, grains: singles }.split_around(middle, centers, room_reach)
  for option in reverse options {
    moved = settle(option, poles, @spread, @quorum, rounds_to_part)
    if @gains(set, movable, moved) and @spares(held, movable, moved) { return fixed + moved }
  }

  none
}

// Returns the ways in which centers settle if a set goes first. The rest start from where they are,
// or afresh from its peers.
fn Search.force_in(self, set: JointSet, others: [JointSet], centers: [Pole]) -> List<List<Pole>> {
  (cores, families) =
    (others.map(other => other.core), gather(centers, @grains, likeness_at(@spread)))
  peers = others.filter(other => other.size >= set.size).map(peer => peer.core)
  afresh = peers.map(peer => peer.center)
  var rests: List<List<Pole>> = [centers, afresh]

  // A peer that's far enough away can still be drawn too near by its partners, so it tries others.
  if @too_near(set.core.center, peers).is_empty() {
    for peer in near(set.core.center, peers, @likeness_within(2.5)) {
      for crowd in @crowds_from_core(peer, cores.filter(core => core != peer), families) {
        rests.push([crowd.mean()] + afresh)
      }
    }
  }

  var settled = List<List<Pole>>()
  for crowd in @crowds_from_core(set.core, cores, families) {
    for rest in rests {
      settled.push_unique(
        settle(@thinned([crowd.mean()] + rest), @grains, @spread, @quorum, rounds_to_part)
      )
    }
  }

  settled
}

// Returns the families that could come of a set's core: the core alone, with each other core or
// family that it's too near, and with all of those cores.
fn Search.crowds_from_core(self, core: Crowd, others: [Crowd], families: [Crowd]) -> List<Crowd> {
  cores = @too_near(core.center, others)
  all_cores = Crowd { center: core.center }.plus_all(cores)
  [core] + core.plus_each(cores + @too_near(core.center, families) + [all_cores])
}

// Returns whether a move groups more of a set, and most of it.
fn Search.gains(self, set: JointSet, before: [Pole], after: [Pole]) -> Bool {
  @grouped(set.grains, after) > max(@grouped(set.grains, before), set.core.size / 2)
}

// Returns whether as many of these poles are grouped after a move, and in as many families.
fn Search.spares(self, grains: [Crowd], before: [Pole], after: [Pole]) -> Bool {
  @grouped(grains, after) >= @grouped(grains, before)
    and @family_count(grains, after) >= @family_count(grains, before)
}

fn Search.family_count(self, grains: [Crowd], centers: [Pole]) -> Int {
  gather(centers, grains, likeness_at(@spread)).count(crowd => crowd.size > 0)
}
