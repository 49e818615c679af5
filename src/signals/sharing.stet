// Shares out the seconds that are spare once every need is met.
//
// Seconds are promised to movements, and not given to stages. The stages are placed afresh whenever
// a promise calls for it, so a movement that spans several ends up with its seconds in whichever of
// them the others can use too.

import ./effort { Effort }
import ./intersection { Intersection, Movement, Seconds }
import ./promises { Promise }
import ./ring { Limit, Need }
import ./runs

// A bidder for spare seconds. `ceiling` is the most that its promise could still reach.
type Account { promise: Promise, ceiling: Int, count: Int = 0, capacity: Int = 1 }

fn movement_account(site: Intersection, clearances: [Seconds], movement: Movement) -> Account {
  proved require site.has_clearances(clearances)

  spans = runs.spans_of(site, clearances, movement.name())
  seconds = spans.size * movement.minimum()
  account = Account { promise: Promise { spans, seconds }, ceiling: site.cycle }
  match movement {
    :car(traffic) | :bus(traffic) => Account {
      ..account,
      count: traffic.count,
      capacity: traffic.capacity(),
    }

    // With no load, a crossing only gets the spare seconds that cost no vehicle anything.
    :pedestrian(_) => account
  }
}

fn stage_account(site: Intersection, stage: Size, clearance: Seconds) -> Account {
  promise = Promise { spans: [runs.stage_span(stage, site.stages.size, clearance)], seconds: 1 }
  Account { promise, ceiling: site.cycle }
}

// The seconds that are still to be offered.
spec fn unoffered(accounts: [Account]) -> Int {
  accounts.sum(account => max(account.ceiling - account.promise.seconds, 0))
}

fn Account.can_grow(self) -> Bool { @promise.seconds < @ceiling }

// A load is count / (capacity * green), times the cycle. Cross-multiplying keeps that exact.
fn Account.is_needier_than(self, other: Account) -> Bool {
  load = @count * other.capacity * other.promise.seconds
  other_load = other.count * @capacity * @promise.seconds
  load > other_load or (load == other_load and @promise.seconds < other.promise.seconds)
}

internal type Budget {
  internal readonly cycle: Size,
  internal readonly needs: List<Need>,    // for minimums, intergreens and any change of tables
  internal readonly limits: List<Limit>,  // one for each stage
  internal readonly starts: List<Size>,   // a timing that keeps every promise so far
  movement_count: Size,
  accounts: List<Account>,  // one for each movement, then for each stage, and then for a bus's red
  effort_left: Effort,
}
  // However the seconds are shared, every need is met, and no stage passes its limit.
  claim ring.fits(@starts, @needs, @limits, @cycle)
  claim every method {
    if (old self).has_single_spans() { succeeds and @has_single_spans() }
  }

// Then no promise has to be split, so there's no search to give up on.
internal spec fn Budget.has_single_spans(self) -> Bool {
  every account in @accounts { account.promise.spans.size == 1 }
}

// `starts` may be any timing that meets the needs and keeps the limits.
internal fn Budget.new(
  site: Intersection,
  clearances: [Seconds],
  needs: [Need],
  limits: [Limit],
  starts: [Size],
  max_steps: Size,
) -> Budget {
  proved require site.is_sound() and site.has_clearances(clearances)
  proved require ring.fits(starts, needs, limits, site.cycle)
  claim result.has_single_spans() or runs.has_split_green(site)

  stage_count = site.stages.size
  movement_count = site.movements.size
  accounts = site.movements.map(movement => movement_account(site, clearances, movement))
    + List.filled_by(stage_count, stage => stage_account(site, stage, clearances[stage]))
  effort_left = Effort { steps: max_steps }
  Budget { cycle: site.cycle, needs, limits, starts, movement_count, accounts, effort_left }
}

// Shares out the cycle again, serving one movement before all others, with up to `extra` seconds
// more than it has now.
internal fn Budget.give_priority(edit self, movement: Size, extra: Size) {
  for edit account in @accounts { account.ceiling = account.promise.green(@starts, @cycle) }

  edit favored = @accounts[movement]
  favored.promise.seconds = favored.ceiling
  favored.ceiling += extra
  while @accounts[movement].can_grow() {
    decreases unoffered(@accounts)

    @offer_second(movement)
  }

  // At first the rest may only keep what they have, so that none pays for anything but this.
  @share_among_movements()
  @hold_to_promise(movement)

  // Then they bid for what they can gain alongside it, and the stages to keep what they have.
  for edit account in @accounts[..@movement_count] { account.ceiling = @cycle }
  @share_out()

  // Whatever is left evens out the stages.
  for edit account in @accounts[@movement_count..][..@limits.size] { account.ceiling = @cycle }
  @share_out()
}

// A promise only says how little a movement may get. So that it gets no more than it has to, its
// red bids for any seconds beyond that.
fn Budget.hold_to_promise(edit self, movement: Size) {
  promise = copy @accounts[movement].promise
  surplus = promise.green(@starts, @cycle) - promise.seconds
  var red = Promise { spans: promise.reds(), seconds: 0 }
  red.seconds = red.green(@starts, @cycle)

  at = @accounts.size
  @accounts.push(Account { promise: red, ceiling: red.seconds + surplus })
  while @accounts[at].can_grow() {
    decreases unoffered(@accounts)

    @offer_second(at)
  }
}

// The stages bid last, to even out any seconds whose place makes no difference to a movement.
internal fn Budget.share_out(edit self) {
  @share_among_movements()
  while neediest(@accounts) is some(stage) {
    decreases unoffered(@accounts)

    @offer_second(stage)
  }
}

fn Budget.share_among_movements(edit self) {
  while neediest(@accounts[..@movement_count]) is some(movement) {
    decreases unoffered(@accounts)

    @offer_second(movement)
  }
}

fn neediest(accounts: [Account]) -> Size? {
  var found: Size? = none
  for at, account in accounts {
    if not account.can_grow() { continue }
    if found is some(leader) and not account.is_needier_than(accounts[leader]) { continue }
    found = at
  }

  found
}

// If there's no room for the second, there never will be, since promises only grow.
fn Budget.offer_second(edit self, at: Size) {
  proved require at < @accounts.size and @accounts[at].can_grow()
  claim unoffered(@accounts) < unoffered(old @accounts)

  @accounts[at].promise.seconds += 1
  if @accounts[at].promise.green(@starts, @cycle) >= @accounts[at].promise.seconds { return }

  if @place_stages() is some(starts) {
    @starts = starts
  } else {
    edit account = @accounts[at]
    account.promise.seconds -= 1
    account.ceiling = account.promise.seconds
  }
}

// Finds a timing that meets every need and keeps every promise.
fn Budget.place_stages(edit self) -> List<Size>? {
  claim if succeeds and result is some(starts) { ring.fits(starts, @needs, @limits, @cycle) }

  promised = @accounts.map(account => account.promise)
  shares = try promises.split(promised, @needs, @limits, @cycle, edit @effort_left)
  ring.place(ring.with_limits(@needs, @limits, @cycle) + shares, @limits.size, @cycle)
}
