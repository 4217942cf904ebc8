// Groups the lanes that all lead to each other, by the path-based algorithm for strongly connected
// components. The library's version isn't proved, and checking its answer made each trial take
// half as long again.
import ./network { Network }
import ./reachability { goes_on, is_there_already, joins_up, leads_to, never_rises }
import ./roads { Roads }

pub spec fn are_linked(network: Network, one: Int, other: Int) -> Bool {
  leads_to(network, one, other) and leads_to(network, other, one)
}

// Whether two lanes have the same label just when a car can get from each to the other.
pub spec fn labels_groups(network: Network, labels: [u32]) -> Bool {
  labels.size == 2 * network.segments.size and every one in 0..labels.size {
    every other in 0..labels.size {
      (labels[one] == labels[other]) == are_linked(network, one, other)
    }
  }
}

// Returns a label for each lane.
pub fn group_lanes(roads: Roads) -> List<u32> {
  claim labels_groups(roads.network, result)

  var search = Search { roads, marks: List.filled(roads.turns.node_count, Mark.unseen) }
  for lane in 0..roads.turns.node_count {
    invariant every earlier in 0..lane { search.marks[earlier] is not :unseen }

    if search.marks[lane] is :unseen { search.enter(u32(lane)) }
    while not search.runs.is_empty() { search.step() }
  }

  search.labels()
}

// A lane is open from when it's first seen until its group is complete.
type Mark = unseen | open(position: u32) | closed(label: u32)

// A stretch of the open lanes that are known to lead to each other. It begins with `root`, at the
// position `start`, and the lanes that it can turn into begin at `ahead_start`.
data Run { root: u32, start: Size, ahead_start: Size }

type Search {
  roads: read Roads,
  marks: List<Mark>,
  open: List<u32> = [],
  runs: List<Run> = [],
  // lanes that an open one can turn into, and that are still to be looked at
  ahead: List<u32> = [],
  label_count: u32 = 0,
}
  claim @marks.size == @roads.turns.node_count
  claim every lane in @ahead { lane < @marks.size }
  claim are_positions_right(@marks, @open)
  claim are_in_order(@runs, @open, @ahead)
  claim roots_lead_on(@roads.network, @runs, @open, @ahead)
  claim lead_to_roots(@roads.network, @runs, @open)
  claim has_every_turn(@roads, @marks, @runs, @open, @ahead)
  claim are_closed_downhill(@roads, @marks, @label_count)
  claim are_closed_linked(@roads.network, @marks)

spec fn are_positions_right(marks: [Mark], open: [u32]) -> Bool {
  (every position, lane in open {
    lane < marks.size and marks[lane] is :open(marked) and marked == position
  })
    and every lane, mark in marks {
      if mark is :open(position) { position < open.size and open[position] == lane }
    }
}

spec fn are_in_order(runs: [Run], open: [u32], ahead: [u32]) -> Bool {
  (if runs.is_empty() { open.is_empty() } else { runs[0].start == 0 })
    and (every run in runs { run.start < open.size and run.ahead_start <= ahead.size })
    and every later in 0..runs.size {
      every earlier in 0..later {
        runs[earlier].start < runs[later].start
          and runs[earlier].ahead_start <= runs[later].ahead_start
      }
    }
}

// Each run's root leads to all that was found after it.
spec fn roots_lead_on(network: Network, runs: [Run], open: [u32], ahead: [u32]) -> Bool {
  every run in runs {
    run.root < 2 * network.segments.size
      and (every at in run.start..open.size { leads_to(network, run.root, open[at]) })
      and every at in run.ahead_start..ahead.size { leads_to(network, run.root, ahead[at]) }
  }
}

// The lanes of a run, and those before it, lead to its root.
spec fn lead_to_roots(network: Network, runs: [Run], open: [u32]) -> Bool {
  every index, run in runs {
    every at, lane in open {
      if index + 1 == runs.size or at < runs[index + 1].start { leads_to(network, lane, run.root) }
    }
  }
}

// A turn from a run, or from a later one, can only lead to an earlier run if it's still ahead.
spec fn has_every_turn(
  roads: Roads,
  marks: [Mark],
  runs: [Run],
  open: [u32],
  ahead: [u32],
) -> Bool {
  every run in runs {
    every at in run.start..open.size {
      open[at] < roads.turns.node_count and every next in roads.turns.successors(open[at]) {
        is_settled(marks, next, run.start)
          or any waiting in run.ahead_start..ahead.size { ahead[waiting] == next }
      }
    }
  }
}

spec fn is_settled(marks: [Mark], lane: u32, start: Int) -> Bool {
  lane < marks.size
    and (marks[lane] is :closed(_) or (marks[lane] is :open(position) and position >= start))
}

// A closed lane only turns into its own group, or one that was closed before it.
spec fn are_closed_downhill(roads: Roads, marks: [Mark], label_count: u32) -> Bool {
  marks.size == roads.turns.node_count and every lane, mark in marks {
    if mark is :closed(label) {
      label < label_count and every next in roads.turns.successors(lane) {
        next < marks.size and marks[next] is :closed(next_label) and next_label <= label
      }
    }
  }
}

spec fn are_closed_linked(network: Network, marks: [Mark]) -> Bool {
  every one in 0..marks.size {
    every other in 0..marks.size {
      if marks[one] is :closed(_) and marks[one] == marks[other] { leads_to(network, one, other) }
    }
  }
}

spec fn Search.follows(self, before: Search) -> Bool {
  identical(@roads, before.roads)
    and @marks.size == before.marks.size
    and every lane, mark in before.marks { mark is :unseen or @marks[lane] is not :unseen }
}

fn Search.step(edit self) {
  proved require not @runs.is_empty()
  claim @follows(old self)

  run = @runs[@runs.size - 1]
  if @ahead.size == run.ahead_start { return @close_run() }
  next = @ahead[@ahead.size - 1]
  match @marks[next] {
    :unseen => @enter(next)
    :open(position) if position < run.start => @merge_runs()
    :open(_) | :closed(_) => @pass_over()
  }
}

// Begins a run with a lane that hasn't been seen.
fn Search.enter(edit self, lane: u32) {
  proved require lane < @marks.size, @marks[lane] is :unseen
  proved require every run in @runs { leads_to(@roads.network, run.root, lane) }
  claim @follows(old self) and @marks[lane] is not :unseen

  spec network = @roads.network
  proof is_there_already(network, lane)
  prove every earlier in @open { leads_to(network, earlier, lane) } by {
    joins_up(network, earlier, @runs[@runs.size - 1].root, lane)
  }

  prove every next in @roads.turns.successors(lane) { leads_to(network, lane, next) } by {
    goes_on(network, lane, lane, next)
  }

  @runs.push(Run { root: lane, start: @open.size, ahead_start: @ahead.size })
  @marks[lane] = :open(u32(@open.size))
  @open.push(lane)
  @ahead.extend(@roads.turns.successors(lane))
}

// The last run leads back to an earlier one, so it's part of the run before it.
fn Search.merge_runs(edit self) {
  proved require not @runs.is_empty(), @runs[@runs.size - 1].ahead_start < @ahead.size
  proved require @marks[@ahead[@ahead.size - 1]] is :open(position)
    and position < @runs[@runs.size - 1].start
  claim @follows(old self)

  spec network = @roads.network
  spec last = @runs[@runs.size - 1]
  spec before = @runs[@runs.size - 2]
  proof joins_up(network, last.root, @ahead[@ahead.size - 1], before.root)

  // Every open lane leads to the last root, and so through the lane ahead to the root before it.
  prove every lane in @open { leads_to(network, lane, before.root) }

  _ = @runs.pop()
}

fn Search.pass_over(edit self) {
  proved require not @runs.is_empty(), @runs[@runs.size - 1].ahead_start < @ahead.size
  proved require is_settled(@marks, @ahead[@ahead.size - 1], @runs[@runs.size - 1].start)
  claim @follows(old self)

  _ = @ahead.pop()
}

// The last run leads nowhere new, so it's a whole group.
fn Search.close_run(edit self) {
  proved require not @runs.is_empty(), @runs[@runs.size - 1].ahead_start == @ahead.size
  claim @follows(old self)

  spec network = @roads.network
  run = @runs[@runs.size - 1]
  prove every one in run.start..@open.size {
    every other in run.start..@open.size { leads_to(network, @open[one], @open[other]) }
  } by {
    joins_up(network, @open[one], run.root, @open[other])
  }

  close_from(edit @marks, @open, run.start, @label_count)
  @open.truncate(run.start)
  @label_count += 1
  _ = @runs.pop()
}

fn close_from(edit marks: [Mark], open: [u32], start: Size, label: u32) {
  proved require are_positions_right(marks, open), start <= open.size
  claim every lane, mark in old marks {
    marks[lane] == if mark is :open(position) and position >= start { :closed(label) } else { mark }
  }

  for at in start..open.size {
    invariant every lane, mark in old marks {
      marks[lane]
        == if mark is :open(position) and start <= position < at { :closed(label) } else { mark }
    }

    marks[open[at]] = :closed(label)
  }
}

fn Search.labels(self) -> List<u32> {
  proved require @runs.is_empty(), every mark in @marks { mark is not :unseen }
  claim labels_groups(@roads.network, result)

  labels = @marks.map(mark => match mark {
    :closed(label) => label
    :unseen | :open(_) => panic("the search is over")
  })

  spec network = @roads.network
  spec ranks = labels.map(label => Int(label))
  prove every one in 0..labels.size {
    every other in 0..labels.size {
      if leads_to(network, one, other) { labels[other] <= labels[one] }
    }
  } by {
    never_rises(network, ranks, one, other)
  }

  labels
}
