// The contract: what an event pays, which windows may be claimed, and which of those are chosen.

pub type Cents = Int where it >= 0

// A timestamp is in the years 0 to 9999, so no window is longer than 10,000 years.
pub type Hours = Int where 1 <= it <= 87_658_200
pub type ShockTime = Moment where -62_167_219_200_000_000 <= it.micros() < 253_402_300_800_000_000

pub type Reinstatements = Int where 0 <= it <= 1000

// A share of the layer, in hundredths of a percent.
pub type BasisPoints = Int where 1 <= it <= whole_share

const whole_share = 10_000

// A window runs for all of `hours`, unless the contract allows short ones. There's an annual limit
// only if `reinstatements` is given. `premium` is the price of reinstating one whole ceiling. The
// amounts are for the whole layer, even if only a `share` of it is placed.
pub data Terms {
  hours: Hours,
  deductible: Cents,
  ceiling: Cents,
  allows_short: Bool = false,
  reinstatements: Reinstatements? = none,
  premium: Cents = 0,
  share: BasisPoints? = none,
} where premium <= ceiling

// A simulated year's label, or how many were simulated. It has nothing to do with a shock's time.
pub type Year = Int where 1 <= it <= 10_000_000

// `line` is the shock's line in the input, which tells two like shocks apart.
pub data Shock { line: Size, time: ShockTime, region: Text, loss: Cents, year: Year = 1 }

// A window includes its start, and not its end.
pub data Window { start: Moment, end: Moment }

pub fn Window.covers(self, moment: Moment) -> Bool { @start <= moment < @end }

pub fn Terms.length(self) -> Duration { @hours * 1h }

pub fn Terms.full_window(self, start: Moment) -> Window { Window { start, end: start + @length() } }

// Returns what the whole layer pays for one event with this loss.
pub fn Terms.recovery(self, loss: Cents) -> Cents {
  // **Payment.** An event recovers its loss above the deductible, up to the ceiling.
  claim result == payment(self, loss)

  // Nobody recovers more than they lost, or more than the ceiling.
  claim result <= loss and result <= @ceiling

  if loss <= @deductible { 0 } else { min(loss - @deductible, @ceiling) }
}

pub spec fn payment(terms: Terms, loss: Int) -> Int {
  min(max(loss - terms.deductible, 0), terms.ceiling)
}

pub fn Terms.whole_layer(self) -> Terms { Terms { ..self, share: none } }

fn Terms.basis_points(self) -> BasisPoints { @share else whole_share }

pub fn Terms.is_fully_placed(self) -> Bool { @basis_points() == whole_share }

// Returns the placed share of an amount, to the nearest cent with halves up.
pub fn Terms.share_of(self, cents: Cents) -> Cents {
  claim result == at_share(self, cents)
  claim never panics

  cents.mul_div(@basis_points(), whole_share, :half_up) else panic("a share is at most the whole")
}

// Returns the share of `count` times an amount, rounded once, or none if that's too large.
fn Terms.share_of_times(self, count: Int, cents: Cents) -> Cents? {
  proved require 0 <= count <= 1001

  cents.mul_div(count * @basis_points(), whole_share, :half_up)
}

// The placed share of an amount, in ten-thousandths of a cent.
pub spec fn exact_share(terms: Terms, cents: Int) -> Int { cents * (terms.share else 10_000) }

pub spec fn at_share(terms: Terms, cents: Int) -> Int {
  claim is_rounded(result, exact_share(terms, cents), 10_000)

  (exact_share(terms, cents) + 5_000).floor_div(10_000)
}

pub fn Terms.has_annual_limit(self) -> Bool { @reinstatements is not none }

// Returns none if there's no limit, or if it's more than any year can lose.
pub fn Terms.annual_limit(self) -> Cents? { @share_of_times((try @reinstatements) + 1, @ceiling) }

// What a year recovers, if its events are due this much in all.
pub spec fn within_limit(terms: Terms, due: Int) -> Int {
  count = terms.reinstatements else return due
  min(due, at_share(terms, (count + 1) * terms.ceiling))
}

// Returns the reinstatement premium for a year with this recovery.
pub fn Terms.premium_on(self, recovered: Cents) -> Cents {
  // **Premium.** It's in proportion to the cover that's reinstated, and is rounded once.
  claim is_premium(result, self, recovered)

  // Reinstating never costs more than was recovered, or than all the reinstatements at the share.
  claim result <= recovered and result <= at_share(self, (@reinstatements else 0) * @premium)

  if @ceiling == 0 { return 0 }

  // The share of the reinstated ceilings needn't be whole cents, so its price is capped instead.
  price =
    recovered.mul_div(@premium, @ceiling, :half_up) else panic("the premium is at most the ceiling")
  proof capping_the_price(price, self, recovered)
  min(price, @share_of_times(@reinstatements else 0, @premium) else price)
}

pub spec fn is_premium(cents: Int, terms: Terms, recovered: Int) -> Bool {
  if terms.ceiling == 0 { return cents == 0 }
  cover = exact_share(terms, (terms.reinstatements else 0) * terms.ceiling)
  is_rounded(cents, min(recovered * 10_000, cover) * terms.premium, terms.ceiling * 10_000)
}

// Rounding keeps order, so the lesser of two rounded prices is the lesser price, rounded.
proof fn capping_the_price(price: Int, terms: Terms, recovered: Int) {
  require terms.ceiling > 0, is_rounded(price, recovered * terms.premium, terms.ceiling)

  spec cap = at_share(terms, (terms.reinstatements else 0) * terms.premium)
  claim is_premium(min(price, cap), terms, recovered)

  cover = exact_share(terms, (terms.reinstatements else 0) * terms.ceiling)
  full_price = exact_share(terms, (terms.reinstatements else 0) * terms.premium)
  prove cover * terms.premium == full_price * terms.ceiling
}

// `cents` is the whole number that's nearest to this fraction, with halves up.
pub spec fn is_rounded(cents: Int, numerator: Int, denominator: Int) -> Bool {
  -denominator <= 2 * (numerator - cents * denominator) < denominator
}

pub spec fn total_loss(shocks: [Shock]) -> Int { shocks.sum(shock => shock.loss) }

pub spec fn losses_fit(shocks: [Shock]) -> Bool { total_loss(shocks) <= Int.max_value() }

pub spec fn loss_between(shocks: [Shock], start: Moment, end: Moment) -> Int {
  shocks.sum(shock => if start <= shock.time < end { shock.loss } else { 0 })
}

pub spec fn paid_for(window: Window, shocks: [Shock], terms: Terms) -> Int {
  payment(terms, loss_between(shocks, window.start, window.end))
}

pub spec fn total_paid(windows: [Window], shocks: [Shock], terms: Terms) -> Int {
  windows.sum(window => paid_for(window, shocks, terms))
}

pub spec fn is_full(window: Window, terms: Terms) -> Bool {
  (window.end - window.start).micros() == terms.hours * 3_600_000_000
}

pub spec fn has_allowed_length(window: Window, terms: Terms) -> Bool {
  length = (window.end - window.start).micros()
  full = terms.hours * 3_600_000_000
  if terms.allows_short { 0 < length <= full } else { length == full }
}

// A shock with no loss has no say in any window, so these two leave it out.
pub spec fn has_loss_by(moment: Moment, shocks: [Shock]) -> Bool {
  any shock in shocks { shock.loss > 0 and shock.time <= moment }
}

pub spec fn is_at_loss(moment: Moment, shocks: [Shock]) -> Bool {
  any shock in shocks { shock.loss > 0 and shock.time == moment }
}

// A window has an allowed length, and doesn't open before the region's first loss.
pub spec fn is_allowed(window: Window, shocks: [Shock], terms: Terms) -> Bool {
  has_allowed_length(window, terms) and has_loss_by(window.start, shocks)
}

// Each window closes by the time that any later one opens.
pub spec fn never_overlap(windows: [Window]) -> Bool {
  every j in 0..windows.size {
    every i in 0..j { windows[i].end <= windows[j].start }
  }
}

// Says whether the contract allows these windows, listed in order of time, for one region's shocks.
pub spec fn are_allowed(windows: [Window], shocks: [Shock], terms: Terms) -> Bool {
  never_overlap(windows) and every window in windows { is_allowed(window, shocks, terms) }
}

// These are the windows of simply starting at the first shock: each opens at a loss and runs for
// the full hours, none overlap, and no loss is left outside.
pub spec fn are_simple(windows: [Window], shocks: [Shock], terms: Terms) -> Bool {
  never_overlap(windows)
    and (every window in windows { is_at_loss(window.start, shocks) and is_full(window, terms) })
    and every shock in shocks {
      shock.loss == 0 or any window in windows { window.start <= shock.time < window.end }
    }
}

// The contract allows these windows, each of them pays, and no allowed windows recover more.
pub spec fn are_best(windows: [Window], shocks: [Shock], terms: Terms) -> Bool {
  are_allowed(windows, shocks, terms)
    and (every window in windows { paid_for(window, shocks, terms) > 0 })
    and every rivals: List<Window> {
      if are_allowed(rivals, shocks, terms) {
        total_paid(rivals, shocks, terms) <= total_paid(windows, shocks, terms)
      }
    }
}

// Of two windows, the earlier wins if it opens at a loss, and otherwise the later does. If they
// open together, the one that closes later wins.
pub spec fn wins_tie(window: Window, rival: Window, shocks: [Shock]) -> Bool {
  if window.start == rival.start { return window.end > rival.end }
  (window.start < rival.start) == is_at_loss(min(window.start, rival.start), shocks)
}

// The two lists are the same, or `windows` wins the tie where they first differ.
pub spec fn are_preferred(windows: [Window], rivals: [Window], shocks: [Shock]) -> Bool {
  if windows.size == 0 or rivals.size == 0 { return windows.size == rivals.size }
  if windows[0] != rivals[0] { return wins_tie(windows[0], rivals[0], shocks) }
  are_preferred(windows[1..], rivals[1..], shocks)
}

// These windows recover the most, and are preferred to all others that do.
pub spec fn are_chosen(windows: [Window], shocks: [Shock], terms: Terms) -> Bool {
  are_best(windows, shocks, terms) and every rivals: List<Window> {
    if are_best(rivals, shocks, terms) { are_preferred(windows, rivals, shocks) }
  }
}

// A window that's cut short closes exactly where the next one opens.
pub spec fn are_cut_only_by_next(windows: [Window], terms: Terms) -> Bool {
  every at, window in windows {
    is_full(window, terms) or (at + 1 < windows.size and windows[at + 1].start == window.end)
  }
}

test "an event pays the loss above the deductible, up to the ceiling" {
  terms = Terms { hours: 72, deductible: 10, ceiling: 50 }
  losses: List<Cents> = [0, 10, 11, 59, 60, 61, Int.max_value()]
  expect losses.map(loss => terms.recovery(loss)) == [0, 0, 1, 49, 50, 50, 50]
}

test "the premium is on the recovery up to the reinstated ceilings, with halves up" {
  terms = Terms { hours: 72, deductible: 0, ceiling: 100, reinstatements: 2, premium: 10 }
  recoveries: List<Cents> = [0, 4, 5, 25, 100, 194, 200, 300]
  expect recoveries.map(cents => terms.premium_on(cents)) == [0, 0, 1, 3, 10, 19, 20, 20]
  expect Terms { ..terms, reinstatements: 0 }.premium_on(100) == 0
  expect Terms { ..terms, ceiling: 0, premium: 0 }.premium_on(0) == 0

  most = Int.max_value()
  expect Terms { ..terms, ceiling: most, premium: most }.premium_on(most) == most
}

test "the annual limit is the share of all its ceilings, rounded once with halves up" {
  terms = Terms { hours: 72, deductible: 0, ceiling: 101, reinstatements: 2, share: 5000 }
  expect terms.annual_limit() == 152
  expect Terms { ..terms, share: 1 }.annual_limit() == 0

  // The whole layer's limit is over the largest amount, but a small share of it isn't.
  largest = Terms { ..terms, ceiling: Int.max_value(), reinstatements: 1000 }
  expect largest.annual_limit() is none
  expect Terms { ..largest, share: 1 }.annual_limit() == 923_259_540_889_163_058
}

// A quarter of the ceiling is 2.5, and rounding that first would make the first premium 3, or the
// second 2.
test "the premium counts the recovery up to the exact share of the reinstated ceilings" {
  terms = Terms { hours: 72, deductible: 0, ceiling: 10, reinstatements: 1, share: 2500 }
  expect Terms { ..terms, premium: 9 }.premium_on(5) == 2
  expect Terms { ..terms, premium: 10 }.premium_on(5) == 3
  expect Terms { ..terms, premium: 5 }.premium_on(2) == 1
}

test "a window includes its start and not its end" {
  start = Moment.epoch()
  window = Terms { hours: 72, deductible: 0, ceiling: 0 }.full_window(start)
  expect window.covers(start) and window.covers(start + 72h - 1us)
  expect not window.covers(start - 1us) and not window.covers(start + 72h)
}
