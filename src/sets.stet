// Sees to it that no set of fractures is left ungrouped for the sake of smaller ones. A search that
// only counted families and their members would trade a large set for two small ones.
part of clusters

// Families within this many spreads of a set may move to make room for it.
const room_reach = 3.5

// A place where poles are denser than anywhere close by.
type JointSet {
  grains: List<Crowd>,  // within half the spread of that place
  core: Crowd,          // those grains together
  size: Int,            // of the core, and of the fringe too if the set is scattered
}

// Makes room for each set that the centers leave out. `singles` has a grain for every pole.
fn Search.keep_larger_sets(self, take centers: List<Pole>, singles: [Crowd]) -> List<Pole> {
  sets = @sets()
  crowds = gather(centers, @grains, likeness_at(@spread)).filter(family => family.size > 1)
  for set in sets {
    if set.core.size < @quorum.clamp(2, 3) or @keeps(set, centers) { continue }

    // Two poles are often close by chance, so they only displace families of one.
    if set.core.size == 2 and not @too_near(set.core.center, crowds).is_empty() { continue }
    centers = @make_room(set, sets, centers, singles) else continue
  }

  centers
}

// Returns the sets, largest first.
fn Search.sets(self) -> List<JointSet> {
  // Poles count for less toward the rim, or the densest place could be between two sets.
  (close, rim) = (@likeness_within(0.5), (@spread / 2.0).to_radians().cos())
  densest_first = surroundings(@grains, @spread / 2.0)
    .sorted_by(around => rim * F64(around.size) - around.sum.dot(around.center.vector()))
  var sets = List<JointSet>()
  for at, around in densest_first {
    if densest_first[..at].any(other => likeness(other.center, around.center) >= close) { continue }
    grains = near(around.mean(), @grains, close)
    core = total_near(around.mean(), grains, close)
    sets.push(JointSet { grains, core, size: core.size })
  }

  // A few poles around a core are strays. Many are the fringe of a scattered set.
  in_cores = Set.of(sets.flat_map(set => set.grains.map(grain => grain.center)))
  rest = @grains.filter(grain => not in_cores.has(grain.center))
  for edit set in sets {
    fringe = total_near(set.core.center, rest, likeness_at(@spread)).size
    if 2 * fringe > set.size { set.size += fringe }
  }

  sets.sorted_by(set => -set.size)
}

// A tight set has to be grouped whole. For a looser one most of the core will do, or else a single
// outlier could cost a whole smaller set its family.
fn Search.keeps(self, set: JointSet, centers: [Pole]) -> Bool {
  grouped = @grouped(set.grains, centers)
  is_tight = total_near(set.core.mean(), set.grains, likeness_at(@spread / 3.0)).size == set.size
  if is_tight { grouped == set.size } else { 2 * grouped > set.core.size }
}

// Returns the best centers that group more of a set, if only smaller sets have to pay for that.
fn Search.make_room(
  self,
  set: JointSet,
  sets: [JointSet],
  centers: [Pole],
  singles: [Crowd],
) -> List<Pole>? {
  middle = set.core.center
  if total_near(middle, @grains, @likeness_within(2.0)).size < @quorum { return none }

  (fixed, movable, free) = @split_around(middle, centers, room_reach)
  contest = Contest(Search { ..self, grains: free }, set, sets, movable)
  options = try contest.ranked(contest.options())

  // Centers that rest among the grains can still drift off once the poles are taken singly.
  (_, _, poles) = Search { ..self, grains: singles }.split_around(middle, centers, room_reach)
  for option in reverse options {
    moved = settle(option, poles, @spread, @quorum, rounds_to_part)
    if contest.helps_set(moved) and contest.spares_peers(moved) { return fixed + moved }
  }

  none
}

// A set that needs room, and what's around it. Its *peers* are the sets that are at least as large.
type Contest {
  search: Search,  // among the grains that the movable centers are free to take
  set: read JointSet,
  movable: [Pole],     // the centers that may move, where they are now
  cores: List<Crowd>,  // of the other sets that those centers can reach
  peers: List<Crowd>,  // the cores of the peers among them
  held: List<Crowd>,   // the peers' grains that are grouped now
}

fn Contest.new(search: Search, set: JointSet, sets: [JointSet], movable: [Pole]) -> Contest {
  (least, in_reach) = (likeness_at(search.spread), search.likeness_within(room_reach + 1.0))
  others =
    sets.filter(other => likeness(other.core.center, set.core.center) >= in_reach and other != set)
  peers = others.filter(other => other.size >= set.size)
  Contest {
    search,
    set,
    movable,
    cores: others.map(other => other.core),
    peers: peers.map(peer => peer.core),
    held: peers
      .flat_map(peer => peer.grains)
      .filter(grain => nearest_center(grain.center, movable, least) is not none),
  }
}

fn Contest.priority(self) -> Priority { Priority { set: @set.grains, peers: @held } }

// Returns lists of centers that could replace the movable ones.
fn Contest.options(self) -> List<List<Pole>> {
  var options = List<List<Pole>>()
  for forced in @force_in() {
    if not @helps_set(forced) { continue }

    // The peers have to find room again before it's worth seeking any for the smaller sets.
    bare = @search.improve(forced, @held, @priority())
    if options.has(bare) or not @spares_peers(bare) { continue }
    options.push(bare)
    options.push_unique(@search.improve(bare, @cores, @priority()))
  }

  options.filter(option => @spares_peers(option))
}

// Puts the options in order, with the best last, unless there are none. Only the best is searched
// for crowds of strays, which gives one more.
fn Contest.ranked(self, take options: List<List<Pole>>) -> List<List<Pole>>? {
  options.sort_by(option => @search.merit(option, @search.grains, @priority()))
  options.push(@search.improve(try options.last(), @search.grains, @priority()))
  options
}

// Returns the ways in which centers settle if the set goes first. The rest start from where they
// are, or afresh from its peers.
fn Contest.force_in(self) -> List<List<Pole>> {
  (search, core) = (@search, @set.core)
  families = gather(@movable, search.grains, likeness_at(search.spread))
  afresh = @peers.map(peer => peer.center)
  var rests: List<List<Pole>> = [@movable, afresh]

  // A peer that's far enough away can still be drawn too near by its partners, so it tries others.
  if search.too_near(core.center, @peers).is_empty() {
    for peer in near(core.center, @peers, search.likeness_within(2.5)) {
      for crowd in search.crowds_from_core(peer, @cores.filter(other => other != peer), families) {
        rests.push([crowd.mean()] + afresh)
      }
    }
  }

  var settled = List<List<Pole>>()
  for crowd in search.crowds_from_core(core, @cores, families) {
    for rest in rests {
      start = search.thinned([crowd.mean()] + rest)
      settled.push_unique(
        settle(start, search.grains, search.spread, search.quorum, rounds_to_part)
      )
    }
  }

  settled
}

// Returns the families that could come of a set's core: the core alone, with each other core or
// family that it's too near, and with all of those cores.
fn Search.crowds_from_core(self, core: Crowd, others: [Crowd], families: [Crowd]) -> List<Crowd> {
  cores = @too_near(core.center, others)
  all_cores = Crowd { center: core.center }.plus_all(cores)
  [core] + core.plus_each(cores + @too_near(core.center, families) + [all_cores])
}

// Returns whether these centers group more of the set than the movable ones do, and most of it.
fn Contest.helps_set(self, centers: [Pole]) -> Bool {
  before = @search.grouped(@set.grains, @movable)
  @search.grouped(@set.grains, centers) > max(before, @set.core.size / 2)
}

// Returns whether these centers group as many of the peers' poles, and in as many families.
fn Contest.spares_peers(self, centers: [Pole]) -> Bool {
  @search.grouped(@held, centers) >= @search.grouped(@held, @movable)
    and @peer_families(centers) >= @peer_families(@movable)
}

fn Contest.peer_families(self, centers: [Pole]) -> Int {
  gather(centers, @held, likeness_at(@search.spread)).count(crowd => crowd.size > 0)
}
