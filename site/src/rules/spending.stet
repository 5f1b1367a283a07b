// How much of each allowance has been used, and so how much of another expense would fit.
import ./expense { Policy }
import ./shares { Allowance, Shares }

pub type Spending { pub readonly policy: Policy, totals: Shares }
  claim every _, cents in @totals { cents >= 0 }

pub fn Spending.new(policy: Policy) -> Spending { Spending { policy, totals: Shares() } }

pub fn Spending.used(self, allowance: Allowance) -> Int { @totals.get(allowance) else 0 }

pub fn Spending.limit(self, allowance: Allowance) -> Int { @policy.limit(allowance.category) }

pub fn Spending.remaining(self, allowance: Allowance) -> Int {
  claim result == max(0, @limit(allowance) - @used(allowance))

  if @used(allowance) < @limit(allowance) { @limit(allowance) - @used(allowance) } else { 0 }
}

pub fn Spending.add(edit self, shares: Shares) {
  require every _, cents in shares { cents >= 0 }
  claim @policy == old @policy
  claim every one: Allowance { @used(one) == old @used(one) + (shares.get(one) else 0) }

  for allowance, cents in shares { @totals[allowance] = @used(allowance) + cents }
}

// The part of each share that fits. One diner's unused allowance never covers for another.
pub fn Spending.fitting(self, shares: Shares, at_most: Int? = none) -> Shares {
  claim every allowance: Allowance { result.has(allowance) == shares.has(allowance) }
  claim every allowance, cents in shares {
    result.get(allowance) == min(min(cents, at_most else cents), @remaining(allowance))
  }

  var fits = Shares()
  for allowance, cents in shares {
    fits[allowance] = min(min(cents, at_most else cents), @remaining(allowance))
  }

  fits
}
