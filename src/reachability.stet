// Finds where a car can get to by legal turns, and where it can come from.
import ./network { Network }
import ./roads { Lane, Roads, is_legal_turn, opposite }

spec data Turns { count: Int }

// Whether a car in `lane` can get to `goal` by legal turns, however many, or is there already.
pub spec fn leads_to(network: Network, lane: Int, goal: Int) -> Bool {
  opaque
  any turns: Turns { leads_in(network, lane, goal, turns.count) }
}

spec fn leads_in(network: Network, lane: Int, goal: Int, turns: Int) -> Bool {
  if turns <= 0 { return lane == goal }
  any via in 0..2 * network.segments.size {
    is_legal_turn(network, via, goal) and leads_in(network, lane, via, turns - 1)
  }
}

// Flags the lanes that a car can get to from `start`.
pub fn lanes_after(roads: Roads, start: Lane) -> List<Bool> {
  proved require 0 <= start < roads.turns.node_count
  claim result.size == roads.turns.node_count
  claim every lane in 0..result.size { result[lane] == leads_to(roads.network, start, lane) }

  var found = Found(roads.turns.node_count, start), done = 0
  proof is_there_already(roads.network, start)
  while done < found.lanes.size {
    invariant found.flags.size == roads.turns.node_count and found.flags[start]
    invariant every lane in found.lanes { leads_to(roads.network, start, lane) }
    invariant every lane in found.lanes[..done] {
      every next in roads.turns.successors(lane) { found.flags[next] }
    }

    lane = found.lanes[done]
    prove every next in roads.turns.successors(lane) { leads_to(roads.network, start, next) } by {
      goes_on(roads.network, start, lane, next)
    }

    found.add_successors(roads, lane)
    done += 1
  }

  prove every lane in 0..found.flags.size {
    if leads_to(roads.network, start, lane) { found.flags[lane] }
  } by {
    never_rises(roads.network, found.flags.map(flag => -Int(flag)), start, lane)
  }

  found.flags
}

// Flags the lanes from which a car can get to `goal`.
pub fn lanes_before(roads: Roads, goal: Lane) -> List<Bool> {
  proved require 0 <= goal < roads.turns.node_count
  claim result.size == roads.turns.node_count
  claim every lane in 0..result.size { result[lane] == leads_to(roads.network, lane, goal) }

  var found = Found(roads.turns.node_count, goal), done = 0
  proof is_there_already(roads.network, goal)
  while done < found.lanes.size {
    invariant found.flags.size == roads.turns.node_count and found.flags[goal]
    invariant every lane in found.lanes { leads_to(roads.network, lane, goal) }
    invariant every lane in found.lanes[..done] {
      every earlier in 0..found.flags.size {
        if is_legal_turn(roads.network, earlier, lane) { found.flags[earlier] }
      }
    }

    lane = found.lanes[done]
    prove every earlier in 0..found.flags.size {
      if is_legal_turn(roads.network, earlier, lane) { leads_to(roads.network, earlier, goal) }
    } by {
      is_there_already(roads.network, earlier)
      goes_on(roads.network, earlier, earlier, lane)
      joins_up(roads.network, earlier, lane, goal)
    }

    found.add_predecessors(roads, lane)
    done += 1
  }

  prove every lane in 0..found.flags.size {
    if leads_to(roads.network, lane, goal) { found.flags[lane] }
  } by {
    never_rises(roads.network, found.flags.map(flag => Int(flag)), lane, goal)
  }

  found.flags
}

// The lanes that a search has found, in that order and as a flag for each lane.
type Found { lanes: List<u32>, flags: List<Bool> }
  claim every lane in @lanes { lane < @flags.size and @flags[lane] }
  claim every lane in 0..@flags.size {
    if @flags[lane] {
      any each in @lanes { Int(each) == lane }
    }
  }

spec fn Found.extends(self, before: Found) -> Bool {
  before.lanes.is_prefix_of(@lanes)
    and @flags.size == before.flags.size
    and every lane in 0..@flags.size {
      if before.flags[lane] { @flags[lane] }
    }
}

fn Found.new(lane_count: Size, first: Lane) -> Found {
  proved require 0 <= first < lane_count

  var flags = List.filled(lane_count, false)
  flags[first] = true
  Found { lanes: [u32(first)], flags }
}

fn Found.add(edit self, lane: u32) {
  if @flags[lane] { return }
  @flags[lane] = true
  @lanes.push(lane)
}

fn Found.add_successors(edit self, roads: Roads, lane: u32) {
  claim @extends(old self)
  claim every next in roads.turns.successors(lane) { next < @flags.size and @flags[next] }
  claim every next in @lanes {
    (old @lanes).has(next) or roads.turns.successors(lane).has(next)
  }

  for next in roads.turns.successors(lane) { @add(next) }
}

fn Found.add_predecessors(edit self, roads: Roads, lane: u32) {
  proved require lane < @flags.size, @flags.size == roads.turns.node_count
  claim @extends(old self)
  claim every earlier in 0..@flags.size {
    if is_legal_turn(roads.network, earlier, lane) { @flags[earlier] }
  }

  claim every earlier in @lanes {
    (old @lanes).has(earlier) or is_legal_turn(roads.network, earlier, lane)
  }

  others = roads.lanes_beside(lane)
  for index, other in others {
    invariant every earlier in 0..@flags.size {
      if is_legal_turn(roads.network, earlier, lane)
          and others[..index].has(u32.wrap(opposite(earlier))) {
        @flags[earlier]
      }
    }

    earlier = opposite(other)
    if not @flags[earlier] and roads.turns.successors(earlier).has(lane) { @add(u32(earlier)) }
  }
}

pub proof fn is_there_already(network: Network, lane: Int) { claim leads_to(network, lane, lane) }

proof fn in_turns(network: Network, lane: Int, goal: Int, turns: Turns) {
  require leads_in(network, lane, goal, turns.count)
  claim leads_to(network, lane, goal)
}

pub proof fn goes_on(network: Network, start: Int, lane: Int, next: Int) {
  require 0 <= lane < 2 * network.segments.size
  require leads_to(network, start, lane), is_legal_turn(network, lane, next)
  claim leads_to(network, start, next)

  prove every turns: Turns {
    if leads_in(network, start, lane, turns.count) { leads_to(network, start, next) }
  } by {
    in_turns(network, start, next, Turns { count: max(turns.count, 0) + 1 })
  }
}

pub proof fn joins_up(network: Network, start: Int, middle: Int, goal: Int) {
  require leads_to(network, start, middle), leads_to(network, middle, goal)
  claim leads_to(network, start, goal)

  prove every turns: Turns {
    if leads_in(network, middle, goal, turns.count) { leads_to(network, start, goal) }
  } by {
    joins_up_in(network, start, middle, goal, turns.count)
  }
}

proof fn joins_up_in(network: Network, start: Int, middle: Int, goal: Int, turns: Int) {
  require leads_to(network, start, middle), leads_in(network, middle, goal, turns)
  claim leads_to(network, start, goal)
  decreases max(turns, 0)

  if turns <= 0 { return }
  prove every via in 0..2 * network.segments.size {
    if is_legal_turn(network, via, goal) and leads_in(network, middle, via, turns - 1) {
      leads_to(network, start, goal)
    }
  } by {
    joins_up_in(network, start, middle, via, turns - 1)
    goes_on(network, start, via, goal)
  }
}

// Whether each lane has a rank, and no legal turn leads to a higher one.
pub spec fn is_downhill(network: Network, ranks: [Int]) -> Bool {
  ranks.size == 2 * network.segments.size and every lane in 0..ranks.size {
    every next in 0..ranks.size {
      if is_legal_turn(network, lane, next) { ranks[next] <= ranks[lane] }
    }
  }
}

pub proof fn never_rises(network: Network, ranks: [Int], lane: Int, goal: Int) {
  require is_downhill(network, ranks), 0 <= lane < ranks.size, 0 <= goal < ranks.size
  require leads_to(network, lane, goal)
  claim ranks[goal] <= ranks[lane]

  prove every turns: Turns {
    if leads_in(network, lane, goal, turns.count) { ranks[goal] <= ranks[lane] }
  } by {
    never_rises_in(network, ranks, lane, goal, turns.count)
  }
}

proof fn never_rises_in(network: Network, ranks: [Int], lane: Int, goal: Int, turns: Int) {
  require is_downhill(network, ranks), 0 <= lane < ranks.size, 0 <= goal < ranks.size
  require leads_in(network, lane, goal, turns)
  claim ranks[goal] <= ranks[lane]
  decreases max(turns, 0)

  if turns <= 0 { return }
  prove every via in 0..ranks.size {
    if leads_in(network, lane, via, turns - 1) { ranks[via] <= ranks[lane] }
  } by {
    never_rises_in(network, ranks, lane, via, turns - 1)
  }
}
