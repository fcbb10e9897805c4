import ./model
import ./pricing { Typical, sample }

fn risk_of(pricing: Pricing) -> Risk { of(pricing, splits.find(pricing)) }

test "a payment is at risk from the saving that staff set" {
  // 800 costs 9.00, and two payments of 400 cost 5.00. 3,000 is above the check's limit.
  var pricing = sample()
  pricing.limits.easy_saving = each(0.5, 4)
  expect risk_of(pricing) == Risk { fees: 1_600_000, unchecked: 1_000 }
  pricing.limits.easy_saving = 4.01
  expect risk_of(pricing) == Risk { fees: 0, unchecked: 1_000 }
}

test "only a payment that has a fee is unchecked, for its pesewas or its size" {
  amounts: List<Amount> = [0.5, 800.01, 2_000, 2_001, 10_001]
  payments = List.filled_by(5, at => Typical { amount: amounts[at], count: Int(10).pow(at) })
  expect risk_of(Pricing { ..sample(), payments }) == Risk { fees: 0, unchecked: 1_010 }
}

test "what's at risk is the saving in two or three payments, though more would save more" {
  pricing = Pricing { ..model.awkward_table(), payments: [Typical { amount: 6, count: 10 }] }
  expect risk_of(pricing).fees == 2_600
}

test "it agrees with the plain model" (seed: Int) {
  pricing = model.small_table(seed)
  risk = risk_of(pricing)
  expect risk.fees == model.at_risk(pricing) and risk.unchecked == model.unchecked(pricing)
}
