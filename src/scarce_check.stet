// When the check on scarce dyes runs, how much work it gets and when the search takes its solution.
// The work itself is in scarce_orders.stet.
//
// The schedule tells it of each occasion below, and everything else is decided here. Its solution
// is called rough, since it may be far from the shortest.
import ./budget { Budget }
import ./head_start { HeadStart }
import ./level { Dye }
import ./scarce_orders { is_quick, memory_need }
import ./schedule { first_allowance }
import ./search { Search }

pub type Occasion =
  | batch(work: Int)        // A batch has been taken. Only the one that ends its patience counts.
  | round(allowance: Size)  // A dive and a raise of the bound have ended.
  | end                     // The search is over, or has been stopped.

// On a large map the first round may outlast the clock. So the check doesn't wait for it once the
// batches have done this much work, which takes about a tenth of a second.
const patience = 1 << 28

// Each state in a dive's allowance earns this much work for the check. Like a batch, the check is
// held to about a second.
const work_share = 32
const max_work = 1 << 28

pub type ScarceCheck {
  is_owed: Bool,  // The search would have had no solution to beat, but for the known moves.
  patience_left: Int = patience,
  last_work: Size = 0,  // It needn't be run again, unless it gets more.
  pub readonly rough: List<Dye>? = none,
}

// It still holds any solution that it had `earlier`, or that was found during this call.
pub spec fn ScarceCheck.keeps(self, earlier: List<Dye>?) -> Bool {
  (earlier is none or @rough == earlier)
    and every Search.check_scarce_dyes(_, _) returned found { found is none or @rough == found }
}

pub fn ScarceCheck.new(head_start: HeadStart) -> ScarceCheck {
  ScarceCheck { is_owed: head_start.known is not none and head_start.greedy is none }
}

// Runs the check if it's due, and offers its solution to the search if it's time for that.
pub fn ScarceCheck.after(edit self, occasion: Occasion, edit search: Search, edit budget: Budget) {
  claim search.follows(old search), @keeps(old @rough)
  claim if occasion is :end and @rough is some(moves) {
    search.best is some(best) and best.size <= moves.size
  }

  if occasion is :batch(batch_work) and not @loses_patience(batch_work) { return }

  work = work_for(occasion, search, budget)
  if @is_due(occasion, search, work) and fits(occasion, search, edit budget) {
    @last_work = work
    @rough = search.check_scarce_dyes(work)
  }

  if @rough is some(moves) and is_time_to_offer(occasion, search, moves) {
    search.offer_rough(moves)
  }
}

// Returns true just once, for the batch whose work uses the patience up.
fn ScarceCheck.loses_patience(edit self, batch_work: Int) -> Bool {
  if @patience_left <= 0 { return false }
  @patience_left -= batch_work
  @patience_left <= 0
}

// It runs while the search has no solution. Known moves take that chance away, so it's then owed at
// the end, unless the par is proved or the limits allowed no search at all.
fn ScarceCheck.is_due(self, occasion: Occasion, search: Search, work: Size) -> Bool {
  is_wanted = match occasion {
    :batch(_) | :round(_) => search.best is none and work > @last_work
    :end => @is_owed and search.sifted > 0
  }

  is_wanted and @rough is none and search.front() is not none
}

// With few scarce uses the check takes no more than about a second, so it's always allowed to end.
fn work_for(occasion: Occasion, search: Search, budget: Budget) -> Size {
  if is_quick(search.expander.circuit) { return Size.largest() }
  allowance = match occasion {
    :batch(_) => first_allowance
    :round(allowance) => allowance
    :end => max(first_allowance, budget.limits.states.ceil_div(2))  // No round could have had more.
  }

  min(allowance * work_share, max_work)
}

// The check always fits in half of the memory, so it can't stop the search too early. At the end it
// may overrun the clock, and with few uses it fits in the memory that's kept back for the report.
fn fits(occasion: Occasion, search: Search, edit budget: Budget) -> Bool {
  need = memory_need(search.expander.circuit)
  match occasion {
    :batch(_) | :round(_) => budget.allows_step(need)
    :end => is_quick(search.expander.circuit) or budget.has_room_for(need)
  }
}

// A rough solution stops the search from studying, so a round's dives get to find their own first.
// But none of them could beat one that meets the lowest bound.
fn is_time_to_offer(occasion: Occasion, search: Search, rough: [Dye]) -> Bool {
  match occasion {
    :batch(_) => rough.size == search.front()?.bound
    :round(_) => search.best is none
    :end => true
  }
}
