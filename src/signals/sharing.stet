// Shares out the seconds that are spare once every need is met.
//
// Seconds are promised to movements, and not given to stages. The stages are placed afresh whenever
// a promise calls for it, so a movement that spans several ends up with its seconds in whichever of
// them the others can use too.
//
// The seconds go in rounds of bidding. What's promised in one round is never taken back in a later
// one, so the order of the rounds is the order of priority.

import ./effort { Effort }
import ./intersection { Intersection, Movement, Seconds }
import ./promises { Promise }
import ./ring { Limit, Need }
import ./runs

type Bidder = movement(Size) | stage | bus_red

// `ceiling` is the most that the promise could still reach in this round.
type Account {
  bidder: Bidder,
  promise: Promise,
  ceiling: Int = 0,
  count: Int = 0,
  capacity: Int = 1,
}

// Who bids in a round.
type Group = only(Bidder) | movements | stages

// What each of them bids for.
type Goal =
  | gain(Int)         // this many seconds more than it's been promised
  | keep(List<Size>)  // the green that it has when the stages start at these seconds
  | gain_all

fn Group.has(self, bidder: Bidder) -> Bool {
  match self {
    :only(chosen) => bidder == chosen
    :movements => bidder is :movement(_)
    :stages => bidder is :stage
  }
}

fn Goal.ceiling(self, promise: Promise, cycle: Size) -> Int {
  match self {
    :gain(seconds) => promise.seconds + seconds
    :keep(starts) => promise.green(starts, cycle)
    :gain_all => cycle
  }
}

fn movement_account(site: Intersection, clearances: [Seconds], at: Size) -> Account {
  proved require site.has_clearances(clearances)

  movement = site.movements[at]
  spans = runs.spans_of(site, clearances, movement.name())
  seconds = spans.size * movement.minimum()
  account = Account { bidder: :movement(at), promise: Promise { spans, seconds } }
  match movement {
    :car(traffic) | :bus(traffic) => Account {
      ..account,
      count: traffic.count,
      capacity: traffic.capacity(),
    }

    // With no load, a crossing only gets the spare seconds that cost no vehicle anything.
    :pedestrian(_) => account
  }
}

fn stage_account(site: Intersection, stage: Size, clearance: Seconds) -> Account {
  promise = Promise { spans: [runs.stage_span(stage, site.stages.size, clearance)], seconds: 1 }
  Account { bidder: :stage, promise }
}

// The seconds that are still to be offered.
spec fn unoffered(accounts: [Account]) -> Int {
  accounts.sum(account => max(account.ceiling - account.promise.seconds, 0))
}

fn Account.can_grow(self) -> Bool { @promise.seconds < @ceiling }

// A load is count / (capacity * green), times the cycle. Cross-multiplying keeps that exact.
fn Account.is_needier_than(self, other: Account) -> Bool {
  load = @count * other.capacity * other.promise.seconds
  other_load = other.count * @capacity * @promise.seconds
  load > other_load or (load == other_load and @promise.seconds < other.promise.seconds)
}

internal type Budget {
  internal readonly cycle: Size,
  internal readonly needs: List<Need>,    // for minimums, intergreens and any change of tables
  internal readonly limits: List<Limit>,  // one for each stage
  internal readonly starts: List<Size>,   // a timing that keeps every promise so far
  accounts: List<Account>,
  effort_left: Effort,
}
  // However the seconds are shared, every need is met, and no stage passes its limit.
  claim ring.fits(@starts, @needs, @limits, @cycle)
  claim every method {
    if (old self).has_single_spans() { succeeds and @has_single_spans() }
  }

// Then no promise has to be split, so there's no search to give up on.
internal spec fn Budget.has_single_spans(self) -> Bool {
  every account in @accounts { account.promise.spans.size == 1 }
}

// `starts` may be any timing that meets the needs and keeps the limits.
internal fn Budget.new(
  site: Intersection,
  clearances: [Seconds],
  needs: [Need],
  limits: [Limit],
  starts: [Size],
  max_steps: Size,
) -> Budget {
  proved require site.is_sound() and site.has_clearances(clearances)
  proved require ring.fits(starts, needs, limits, site.cycle)
  claim result.has_single_spans() or runs.has_split_green(site)

  // The search takes the promises in this order, so another could change which ones it gives up on.
  accounts = List.filled_by(site.movements.size, at => movement_account(site, clearances, at))
    + List.filled_by(site.stages.size, at => stage_account(site, at, clearances[at]))
  effort_left = Effort { steps: max_steps }
  Budget { cycle: site.cycle, needs, limits, starts, accounts, effort_left }
}

// The stages bid last, to even out any seconds whose place makes no difference to a movement.
internal fn Budget.share_out(edit self) {
  @run_round(:movements, :gain_all)
  @run_round(:stages, :gain_all)
}

// Shares out the cycle again, serving one movement before all others, with up to `extra` seconds
// more than it has now.
internal fn Budget.give_priority(edit self, movement: Size, extra: Size) {
  bus = Bidder.movement(movement)
  planned = copy @starts

  // 1. The bus is served first.
  @promise_current_green(bus)
  @run_round(:only(bus), :gain(extra))

  // 2. The rest may only keep what they had, so that none pays for anything but the bus.
  @run_round(:movements, :keep(planned))

  // 3. A promise only says how little the bus may get. So that it gets no more than it has to, its
  // red bids for any seconds beyond that.
  surplus = @open_red_account(bus)
  @run_round(:only(:bus_red), :gain(surplus))

  // 4. The movements gain what they can alongside the bus.
  @run_round(:movements, :gain_all)

  // 5. No stage is shortened more than it has to be.
  @run_round(:stages, :keep(planned))

  // 6. Whatever is left evens out the stages.
  @run_round(:stages, :gain_all)
}

fn Budget.promise_current_green(edit self, bidder: Bidder) {
  edit promise = @accounts[position_of(@accounts, bidder)].promise
  promise.seconds = promise.green(@starts, @cycle)
}

// Promises the bus's red the seconds that it has now. Returns how much more green the bus has than
// it was promised.
fn Budget.open_red_account(edit self, bus: Bidder) -> Int {
  promise = copy @accounts[position_of(@accounts, bus)].promise
  var red = Promise { spans: promise.reds(), seconds: 0 }
  red.seconds = red.green(@starts, @cycle)
  @accounts.push(Account { bidder: :bus_red, promise: red })
  promise.green(@starts, @cycle) - promise.seconds
}

// Offers one second at a time to the neediest of the group, until each has reached the goal or has
// no room for more.
fn Budget.run_round(edit self, group: Group, goal: Goal) {
  for edit account in @accounts {
    account.ceiling = if group.has(account.bidder) {
      goal.ceiling(account.promise, @cycle)
    } else {
      account.promise.seconds
    }
  }

  while neediest(@accounts) is some(at) {
    decreases unoffered(@accounts)

    @offer_second(at)
  }
}

fn position_of(accounts: [Account], bidder: Bidder) -> Size {
  accounts.find_where(account => account.bidder == bidder) else panic("the bidder has an account")
}

fn neediest(accounts: [Account]) -> Size? {
  var found: Size? = none
  for at, account in accounts {
    if not account.can_grow() { continue }
    if found is some(leader) and not account.is_needier_than(accounts[leader]) { continue }
    found = at
  }

  found
}

// If there's no room for the second, there never will be, since promises only grow.
fn Budget.offer_second(edit self, at: Size) {
  proved require at < @accounts.size and @accounts[at].can_grow()
  claim unoffered(@accounts) < unoffered(old @accounts)

  @accounts[at].promise.seconds += 1
  if @accounts[at].promise.green(@starts, @cycle) >= @accounts[at].promise.seconds { return }

  if @place_stages() is some(starts) {
    @starts = starts
  } else {
    edit account = @accounts[at]
    account.promise.seconds -= 1
    account.ceiling = account.promise.seconds
  }
}

// Finds a timing that meets every need and keeps every promise.
fn Budget.place_stages(edit self) -> List<Size>? {
  claim if succeeds and result is some(starts) { ring.fits(starts, @needs, @limits, @cycle) }

  promised = @accounts.map(account => account.promise)
  shares = try promises.split(promised, @needs, @limits, @cycle, edit @effort_left)
  ring.place(ring.with_limits(@needs, @limits, @cycle) + shares, @limits.size, @cycle)
}
