// How much of each allowance has been used, and so how much of another expense would fit.
import ./expense { Policy }
import ./shares { Allowance, Shares }

pub type Spending { pub readonly policy: Policy, totals: Shares }
  claim every _, cents in @totals { cents >= 0 }

pub fn Spending.new(policy: Policy) -> Spending { Spending { policy, totals: Shares() } }

pub fn Spending.used(self, allowance: Allowance) -> Int { @totals.get(allowance) else 0 }

pub fn Spending.limit(self, allowance: Allowance) -> Int { @policy.limit(allowance.category) }

pub fn Spending.remaining(self, allowance: Allowance) -> Int {
  claim result == max(0, @limit(allowance) - @used(allowance))

  if @used(allowance) < @limit(allowance) { @limit(allowance) - @used(allowance) } else { 0 }
}

pub fn Spending.add(edit self, shares: Shares) {
  require every _, cents in shares { cents >= 0 }
  claim @policy == old @policy
  claim every one: Allowance { @used(one) == old @used(one) + (shares.get(one) else 0) }

  for allowance, cents in shares { @totals[allowance] = @used(allowance) + cents }
}

pub spec fn Spending.is_fitting(self, fits: Shares, shares: Shares, at_most: Int?) -> Bool {
  (every allowance: Allowance { fits.has(allowance) == shares.has(allowance) })
    and (every allowance, cents in shares {
      fits.get(allowance) == min(min(cents, at_most else cents), @remaining(allowance))
    })
    and fits.values().sum() == shares.entry_list()
      .sum(one => min(min(one.value, at_most else one.value), @remaining(one.key)))
}

// The part of each share that fits. One diner's unused allowance never covers for another.
pub fn Spending.fitting(self, shares: Shares, at_most: Int? = none) -> Shares {
  claim @is_fitting(result, shares, at_most)
  claim result == shares or result.values().sum() < shares.values().sum()

  var fits = Shares()
  for allowance, cents in shares {
    fits[allowance] = min(min(cents, at_most else cents), @remaining(allowance))
  }

  fits
}
