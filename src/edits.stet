// Says what it means to make a change, as the map's author would. The claims about repairs rest on
// these definitions, which share no helper with the code that makes a change.
import ./changes { Change }
import ./joins { Join }
import ./network { Ban, Network, Place, Segment, Spot }

// Whether `after` is `before` with just this change made.
pub spec fn is_made(before: Network, change: Change, after: Network) -> Bool {
  opaque
  match change {
    :reverse(id) => is_reversed(before, id, after)
    :join(join) => any middle: Network {
      any last: Network { is_joined(before, join, middle, last, after) }
    }
  }
}

spec fn is_reversed(before: Network, id: Int, after: Network) -> Bool {
  was = before.segments.get(id) else return false
  after.segments == before.segments.with_item_at(id, Segment { ..was, from: was.to, to: was.from })
    and after.junction_count == before.junction_count
    and identical(after.bans, before.bans)
}

// A join makes a junction at each of its spots in turn, and adds a two-way link between those.
spec fn is_joined(
  before: Network,
  join: Join,
  middle: Network,
  last: Network,
  after: Network,
) -> Bool {
  link = after.segments.last() else return false
  makes_junction(before, join.first, link.from, middle)
    and makes_junction(middle, join.second, link.to, last)
    and not link.is_one_way
    and link.level == join.level
    and link.length == join.gap
    and after.segments == last.segments + [link]
    and after.junction_count == last.junction_count
    and identical(after.bans, last.bans)
}

pub spec fn makes_junction(before: Network, spot: Spot, junction: Size, after: Network) -> Bool {
  match spot {
    :junction(id) => junction == id and identical(after, before)
    :along(place) => junction == before.junction_count and is_cut(before, place, after)
  }
}

// The first part keeps the segment's id, and the second takes over the bans at its far end.
pub spec fn is_cut(before: Network, place: Place, after: Network) -> Bool {
  whole = before.segments.get(place.segment) else return false
  first = after.segments.get(place.segment) else return false
  second = after.segments.last() else return false
  after.segments == before.segments.with_item_at(place.segment, first) + [second]
    and after.junction_count == before.junction_count + 1
    and (first.from, first.to) == (whole.from, before.junction_count)
    and (second.from, second.to) == (before.junction_count, whole.to)
    and first.length == place.offset
    and first.length + second.length == whole.length
    and (every part in [first, second] {
      part.is_one_way == whole.is_one_way and part.level == whole.level
    })
    and (every was in before.bans {
      any now in after.bans {
        is_carried_over(was, now, place.segment, before.segments.size, whole.to)
      }
    })
    and every now in after.bans {
      any was in before.bans {
        is_carried_over(was, now, place.segment, before.segments.size, whole.to)
      }
    }
}

spec fn is_carried_over(was: Ban, now: Ban, cut: Size, second: Size, far_end: Size) -> Bool {
  now.at == was.at
    and now.from == (if was.at == far_end and was.from == cut { second } else { was.from })
    and now.onto == (if was.at == far_end and was.onto == cut { second } else { was.onto })
}

// The places at which a change cuts segments. Their second parts are numbered in this order.
pub spec fn cuts_of(change: Change) -> [Place] {
  match change {
    :reverse(_) => []
    :join(join) => cut_at(join.first) + cut_at(join.second)
  }
}

pub spec fn cut_at(spot: Spot) -> [Place] {
  match spot {
    :junction(_) => []
    :along(place) => [place]
  }
}

// The segment of `before` that a segment is all or part of, once the change is made.
pub spec fn origin_of(before: Network, change: Change, part: Size) -> Size? {
  if part < before.segments.size {
    part
  } else {
    cuts_of(change).get(part - before.segments.size)?.segment
  }
}

// Whether `now` is where the place `was` is to be found, once the change has made `after`.
pub spec fn is_same_place(
  before: Network,
  change: Change,
  after: Network,
  was: Place,
  now: Place,
) -> Bool {
  opaque
  if change == :reverse(was.segment) {
    return now.segment == was.segment
      and after.segments.get(was.segment)?.length == was.offset + now.offset
  }

  cuts = cuts_of(change)
  index = cuts.find_where(cut => cut.segment == was.segment and cut.offset < was.offset)
    else return now == was
  now.segment == before.segments.size + index and now.offset == was.offset - cuts[index].offset
}
