// Works out what the report says under MEETING POINTS, and leaves out each part that's past its
// limit.
import ./catalog { Corner, Face }
import ./counting { Counting, Verdict }
import ./listings { Listing }
import ./sentences { bounds_points, is_never_met, is_never_shown }
import ./shares { Range }
import ./tiles { meet_in_at_least }
import ./ways

pub data Limits {
  listed_ways: Size = 1_000_000,   // With more ways, none of them is listed.
  sorts_with_shares: Size = 5000,  // With more sorts, none gets its share.
}

pub data Survey { limits: Limits, ways: WayList, outlooks: Outlooks, useless_faces: List<Face> }

// Each of these lists has an item for each sort of meeting point.
pub type WayList = too_many_ways | listed(List<Listing>)
pub type Outlooks = too_many_sorts | worked_out(List<Outlook>)

// How much of a sort a repeating floor could have.
pub type Outlook = never_met | share(Range)

// All that the report's list relies on.
pub spec fn Survey.is_true_of(self, counting: Counting) -> Bool {
  @ways.is_true_of(counting, @limits.listed_ways)
    and @outlooks.are_true_of(counting, @limits.sorts_with_shares)
    and every face in @useless_faces { is_never_shown(counting.catalog.shapes, face) }
}

pub spec fn WayList.is_true_of(self, counting: Counting, limit: Int) -> Bool {
  match self {
    :too_many_ways => meet_in_at_least(counting.catalog.shapes, limit + 1)
    :listed(listed) => listed.size == counting.meetings.size
      and every index, listing in listed { listing.kinds == counting.meetings[index].kinds }
      and listings.are_real(counting.catalog.kinds, listed)
      and listings.are_complete(counting.catalog.kinds, listed)
      and listings.have_no_copies(listed)
  }
}

pub spec fn Outlooks.are_true_of(self, counting: Counting, limit: Int) -> Bool {
  match self {
    :too_many_sorts => counting.meetings.size > limit
    :worked_out(outlooks) => outlooks.size == counting.meetings.size
      and every index, outlook in outlooks { outlook.is_true_of(counting, index) }
  }
}

pub spec fn Outlook.is_true_of(self, counting: Counting, index: Int) -> Bool {
  meeting = counting.meetings.get(index) else return false
  unknown = counting.catalog.faces.size + index
  match self {
    :never_met => is_never_met(counting.catalog, meeting)
    :share(range) => bounds_points(counting.catalog, meeting, range)
      and range.is_exact(
        counting.equations,
        counting.unit_weights(unknown),
        counting.meeting_weights(),
      )
  }
}

pub fn of(counting: Counting, verdict: Verdict, limits: Limits) -> Survey {
  proved require verdict.is_true_of(counting)
  claim result.limits == limits and result.is_true_of(counting)

  Survey {
    limits,
    ways: list_ways(counting, limits.listed_ways),
    outlooks: work_out_outlooks(counting, limits.sorts_with_shares),
    useless_faces: match verdict {
      :ruled_out(_) => counting.catalog.faces
      :not_ruled_out(proportions) => proportions.useless_faces
    },
  }
}

fn list_ways(counting: Counting, limit: Size) -> WayList {
  claim result.is_true_of(counting, limit)

  if ways.count(counting.catalog, counting.scale) > limit { return :too_many_ways }
  :listed(listings.find(counting.scale, counting.meetings))
}

fn work_out_outlooks(counting: Counting, limit: Size) -> Outlooks {
  claim result.are_true_of(counting, limit)

  sort_count = counting.meetings.size
  if sort_count > limit { return :too_many_sorts }

  ranges = counting.meeting_shares() else return :worked_out(List.filled(sort_count, :never_met))
  prove every index, range in ranges {
    if range.high.is_zero() { is_never_met(counting.catalog, counting.meetings[index]) }
  } by {
    sentences.no_share_is_never_met(counting.catalog, counting.meetings[index], range)
  }

  :worked_out(ranges.map(range => if range.high.is_zero() { :never_met } else { :share(range) }))
}

// The way has a useless face, and so is in no repeating floor, although its sort has a share.
pub fn Survey.is_exception(self, sort: Size, way: [Corner]) -> Bool {
  @outlooks is :worked_out(outlooks)
    and outlooks[sort] is :share(_)
    and way.any(corner => @useless_faces.has(corner.face))
}
