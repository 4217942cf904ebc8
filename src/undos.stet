// Finds the edits that were made since an earlier map, and undoes one on a copy of the map.
import graph { UnionFind }
import ./network { Ban, JunctionId, Network, Segment, SegmentId, Spot }
import ./opening { Opening }
import ./street_map { StreetMap }

// A street's segments have the earlier map's ids, and a ban has the later one's.
pub type Undo = restore(List<SegmentId>) | lift(Ban)

// The id that each of the earlier map's parts has now, or none if the map lacks it.
data Renumbering { junctions: List<JunctionId?>, segments: List<SegmentId?> }

fn Renumbering.ban(self, was: Ban) -> Ban? {
  Ban { from: try @segments[was.from], onto: try @segments[was.onto], at: try @junctions[was.at] }
}

// A map and an earlier one, with their parts matched by name.
pub type History { pub readonly map: read StreetMap, earlier: read StreetMap, ids: Renumbering }

pub fn History.new(map: StreetMap, earlier: StreetMap) -> History {
  junctions =
    positions_in(map.junctions.map(each => each.name), earlier.junctions.map(each => each.name))
  segments = positions_in(map.segment_names, earlier.segment_names)
  History { map, earlier, ids: Renumbering { junctions, segments } }
}

fn positions_in(names: [Text], wanted: [Text]) -> List<Size?> {
  var positions = Map<Text, Size>()
  for position, name in names { positions[name] = position }
  wanted.map(name => positions.get(name))
}

// Returns the changed streets in the earlier map's order, and then the new bans in the map's.
pub fn History.undos(self) -> List<Undo> {
  old_bans = Set.of(@earlier.network.bans.filter_map(ban => @ids.ban(ban)))
  new_bans = @map.network.bans.keys().filter(ban => not old_bans.has(ban))
  @changed_streets().map(street => Undo.restore(street)) + new_bans.map(ban => Undo.lift(ban))
}

// Altered segments are one street where they met at a junction that no third segment named.
fn History.changed_streets(self) -> List<List<SegmentId>> {
  network = @earlier.network
  var segments_at = List.filled(network.junction_count, List<SegmentId>())
  for id, segment in network.segments {
    for end in [segment.from, segment.to] { segments_at[end].push(id) }
  }

  var sets = UnionFind.new()
  for meeting in segments_at {
    [one, other] = meeting else continue
    if @is_altered(one) and @is_altered(other) { _ = sets.union(one, other) }
  }

  var streets = Map<Size, List<SegmentId>>()
  for id, label in sets.labels(network.segments.size) {
    if @is_altered(id) { streets.get_or_insert(label, []).push(id) }
  }

  streets.values()
}

// Whether the map lacks an earlier segment, or changes its junctions or the ways that cars may go.
fn History.is_altered(self, id: SegmentId) -> Bool {
  was = @earlier.network.segments[id]
  now = @map.network.segments[@ids.segments[id] else return true]
  from = @ids.junctions[was.from] else return true
  to = @ids.junctions[was.to] else return true
  has_same_ends =
    (now.from, now.to) == (from, to) or (not was.is_one_way and (now.to, now.from) == (from, to))
  not has_same_ends or now.is_one_way != was.is_one_way
}

pub fn History.opening(self, undo: Undo) -> Opening {
  street = match undo {
    :restore(street) => street
    :lift(ban) => return Opening { entries: [:junction(ban.at)], exits: [:junction(ban.at)] }
  }

  // Where a segment ends now counts too, as taking it away can leave a dead end to turn round at.
  segments = street.filter_map(id => @ids.segments[id])
  earlier_ends = ends_of(@earlier.network, street).filter_map(id => @ids.junctions[id])
  ends = (earlier_ends + ends_of(@map.network, segments)).map(id => Spot.junction(id))
  Opening { segments, entries: ends, exits: ends }
}

fn ends_of(network: Network, segments: [SegmentId]) -> List<JunctionId> {
  segments.flat_map(id => [network.segments[id].from, network.segments[id].to])
}

// Whether each segment and pickup point has the same id afterward, and no point changes segment.
pub spec fn keeps_ids(before: StreetMap, after: StreetMap) -> Bool {
  before.segment_names.is_prefix_of(after.segment_names)
    and after.pickups.size == before.pickups.size
    and every index, was in before.pickups {
      now = after.pickups[index]
      now.name == was.name and now.place.segment == was.place.segment
    }
}

// Returns a copy of the map with one edit undone. Its parts keep their ids, and any that are put
// back come last.
pub fn History.undone(self, undo: Undo) -> StreetMap {
  claim keeps_ids(@map, result)

  var draft = Draft { map: @map, ids: @ids }
  match undo {
    :restore(street) => draft.restore(@earlier, street)
    :lift(lifted) => draft.map.network.bans.retain(ban => ban != lifted)
  }

  take draft.map
}

// A map that's having parts of the earlier one put back.
data Draft { map: StreetMap, ids: Renumbering }

fn Draft.restore(edit self, earlier: StreetMap, street: [SegmentId]) {
  claim keeps_ids(old @map, @map)

  for id in street { @restore_segment(earlier, id) }

  restored = Set.of(street)
  for was in earlier.network.bans {
    if not restored.has(was.from) and not restored.has(was.onto) { continue }
    if @ids.ban(was) is some(ban) { @map.network.bans.add(ban) }
  }

  segments = @map.network.segments
  @map.network.bans.retain(ban => [ban.from, ban.onto].all(id => segments[id].ends_at(ban.at)))
  for index in 0..@map.pickups.size {
    pickup = @map.pickups[index]
    @map.pickups[index].place = @map.nearest_place(pickup.place.segment, pickup.address)
  }
}

// Its length is measured afresh, since a junction that has moved stays where it is now.
fn Draft.restore_segment(edit self, earlier: StreetMap, id: SegmentId) {
  was = earlier.network.segments[id]
  from = @restore_junction(earlier, was.from)
  to = @restore_junction(earlier, was.to)
  length = @map.junctions[from].position.distance_to(@map.junctions[to].position)
  segment = Segment { ..was, from, to, length }
  if @ids.segments[id] is some(now) {
    @map.network.segments[now] = segment
  } else {
    @ids.segments[id] = @map.network.segments.size
    @map.network.segments.push(segment)
    @map.segment_names.push(earlier.segment_names[id])
  }
}

fn Draft.restore_junction(edit self, earlier: StreetMap, id: JunctionId) -> JunctionId {
  if @ids.junctions[id] is some(now) { return now }
  added = @map.junctions.size
  @ids.junctions[id] = added
  @map.junctions.push(earlier.junctions[id])
  @map.network.junction_count = @map.junctions.size
  added
}
