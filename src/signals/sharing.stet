// Shares out the seconds that the minimums leave.
//
// Seconds are promised to movements, and not given to stages. The stages are placed afresh whenever
// a promise calls for it, so a movement that spans several ends up with its seconds in whichever of
// them the others can use too.

import ./intersection { Intersection, Movement }
import ./ring { Need }
import ./runs

// What one run has been promised, and the most that it could still reach.
type Share { promise: Need, ceiling: Int }

fn Share.can_grow(self) -> Bool { @promise.seconds < @ceiling }
fn Share.one_more(self) -> Need { Need { ..@promise, seconds: @promise.seconds + 1 } }

// One movement's demand, and a share for each of its runs.
type Account { count: Int, capacity: Int, shares: List<Share> }

fn Account.new(site: Intersection, movement: Movement) -> Account {
  shares =
    runs.needs_of(site.stages, movement).map(promise => Share { promise, ceiling: site.cycle })
  match movement {
    :car(traffic) | :bus(traffic) => Account {
      count: traffic.count,
      capacity: traffic.capacity(),
      shares,
    }

    // With no load, a crossing only gets the spare seconds that no vehicle can use in its place.
    :pedestrian(_) => Account { count: 0, capacity: 1, shares }
  }
}

fn Account.green(self) -> Int { @shares.sum(share => share.promise.seconds) }

// A load is count / (capacity * green), times the cycle. Cross-multiplying keeps that exact.
fn Account.is_needier_than(self, other: Account) -> Bool {
  load = @count * other.capacity * other.green()
  other_load = other.count * @capacity * @green()
  load > other_load or (load == other_load and @green() < other.green())
}

// `starts` is a timing that keeps every promise so far. There's an account for each movement.
internal type Budget {
  internal readonly cycle: Size,
  internal readonly stage_count: Size,
  internal readonly minimums: List<Need>,
  internal readonly starts: List<Size>,
  accounts: List<Account>,
}
  // However the seconds are shared, they never come out of a minimum.
  claim ring.meets(@starts, @minimums, @stage_count, @cycle)

// Reserves the minimums, or returns none if they don't fit.
internal fn Budget.reserve(site: Intersection, minimums: [Need]) -> Budget? {
  require site.stages.size > 0

  stage_count = site.stages.size
  starts = try ring.place(minimums, stage_count, site.cycle)
  accounts = site.movements.map(movement => Account.new(site, movement))
  Budget { cycle: site.cycle, stage_count, minimums, starts, accounts }
}

// Offers each second to the most overloaded movement, until none can be given any more.
internal fn Budget.share_out(edit self) {
  while @neediest() is some(movement) { @offer_second(movement) }
}

fn Budget.neediest(self) -> Size? {
  var neediest: Size? = none
  for movement, account in @accounts {
    if not account.shares.any(share => share.can_grow()) { continue }
    if neediest is some(leader) and not account.is_needier_than(@accounts[leader]) { continue }
    neediest = movement
  }

  neediest
}

// Promises the movement one more second, if any of its runs has room for it.
fn Budget.offer_second(edit self, movement: Size) {
  while @cheapest_run(movement) is some(run) {
    wanted = @accounts[movement].shares[run].one_more()
    has_room = @make_room(wanted)
    edit share = @accounts[movement].shares[run]
    if has_room {
      share.promise = wanted
      return
    }

    // Promises only grow, so there will never be room later.
    share.ceiling = share.promise.seconds
  }
}

// Of the runs that can still grow, picks the one that leaves most of the cycle to spare, and then
// the shortest.
fn Budget.cheapest_run(self, movement: Size) -> Size? {
  shares = @accounts[movement].shares
  open = List<Size>.filled_by(shares.size, run => run).filter(run => shares[run].can_grow())
  if open.size <= 1 { return open.first() }

  open.min_by(run => {
    wanted = shares[run].one_more()
    (ring.shortest_cycle(@needs_with(wanted), @stage_count), wanted.seconds)
  })
}

// Moves the stages to meet one more need. Returns false if that would break a promise.
fn Budget.make_room(edit self, wanted: Need) -> Bool {
  if wanted.span.green(@starts, @cycle) < wanted.seconds {
    @starts = ring.place(@needs_with(wanted), @stage_count, @cycle) else return false
  }

  true
}

fn Budget.needs_with(self, wanted: Need) -> List<Need> {
  claim every need in @minimums { result.has(need) }

  var needs = @minimums + [wanted]
  for account in @accounts {
    for share in account.shares { needs.push(share.promise) }
  }

  needs
}
