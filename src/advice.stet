// What the scientist and the skippers each want the quota to be, and what the fleet needs.
import ./logbook { Season }
import ./scientist { Estimate }
import ./sea { Price }
import ./town { Boats, boat_upkeep, sales }
import ./world { Quota, max_quota }

// Below this many tonnes of adults, spawning falls off fast.
pub const danger_tonnes = 100_000

// Quotas are set in whole thousands of tonnes.
pub const quota_step = 1000

// The skippers never ask for less than this for each boat.
const busy_boat_tonnes = 2000

// A fifth of the best estimate, but less if the low estimate would then end up in danger. So a
// narrower range earns a larger quota. The town isn't the scientist's concern.
pub fn scientists_quota(estimate: Estimate) -> Quota {
  claim is_largest_safe(estimate, result)

  tonnes = min(estimate.best / 5, max(estimate.low - danger_tonnes, 0))
  min(tonnes / quota_step * quota_step, max_quota)
}

// Just one quota fits this: the largest that's safe, or a closure if none is.
pub spec fn is_largest_safe(estimate: Estimate, quota: Quota) -> Bool {
  quota % quota_step == 0
    and (quota == 0 or is_safe(estimate, quota))
    and (quota == max_quota or not is_safe(estimate, quota + quota_step))
}

spec fn is_safe(estimate: Estimate, quota: Int) -> Bool {
  quota * 5 <= estimate.best and estimate.low - quota >= danger_tonnes
}

// The skippers want a tenth more than they last landed, and always enough to keep busy.
pub fn skippers_quota(last: Season) -> Quota {
  tonnes = max(last.landed + last.landed / 10, (last.boats - last.boats_lost) * busy_boat_tonnes)
  min(tonnes.round_up(quota_step), max_quota)
}

// The least quota whose sales cover the fleet's upkeep. Even a full fleet at the lowest price needs
// no more than the cannery takes, so none of it goes for meal.
pub fn break_even_quota(boats: Boats, price: Price) -> Quota {
  claim result % quota_step == 0 and sales(result, price) >= boats * boat_upkeep
  claim every less in 0..result {
    if less % quota_step == 0 { sales(less, price) < boats * boat_upkeep }
  }

  (boats * boat_upkeep).ceil_div(price * quota_step) * quota_step
}
