// The values that staff edit: what each is called, and how it's shown and typed.
import ./band { Band }
import ./money { Amount, Percent, Step, show, show_rate }
import ./pricing { CheckLimit, Count, Limits, Pricing }
import ./typed_numbers

pub table LimitField | title: Str           | hint: Str {
  smallest           | "Smallest"           | "The smallest payment that's permitted."
  largest            | "Largest"            | "The largest payment that's permitted."
  check_up_to        | "Check splits up to" | "Whole-cedi amounts up to this are checked for cheaper splits."
  easy_saving        | "Easy saving"        | "A band is easily avoided if two or three payments save this much."
}

pub table BandField | title: Str | hint: Str {
  from              | "From"     | "The lowest amount in the band."
  to                | "To"       | "The highest amount in the band."
  flat              | "Flat"     | "The flat charge for each payment."
  rate              | "Rate"     | "The percentage of the amount that's added to the flat charge."
  cap               | "Cap"      | "The most that the whole fee can be. Leave it empty for no cap."
  step              | "Step"     | "Rounds the fee up to 0.05 or 0.10, but not above the cap. Empty for none."
  agent_flat        | "Agent"    | "The agent's flat commission for each payment."
  agent_rate        | "Agent %"  | "The percentage of the amount that the agent gets as well."
}

pub table PaymentField | title: Str | hint: Str {
  amount               | "Amount"   | "The amount of a typical payment."
  count                | "Count"    | "A made-up number of payments of this amount."
}

pub type Cell =
  | limit(LimitField)
  | band(row: Size, field: BandField)
  | payment(row: Size, field: PaymentField)

// Says why a change wasn't made.
pub data Refusal { message: Text }

pub fn Cell.title(self) -> Text {
  match self {
    :limit(field) => field.title
    :band(row, field) => "Band {row + 1}, {field.title}"
    :payment(row, field) => "Typical payment {row + 1}, {field.title}"
  }
}

pub fn Cell.hint(self) -> Str {
  match self {
    :limit(field) => field.hint
    :band(_, field) => field.hint
    :payment(_, field) => field.hint
  }
}

// It's empty for a band with no cap, or no Step.
pub fn Cell.text(self, pricing: Pricing) -> Text {
  match self {
    :limit(:smallest) => show(pricing.limits.smallest)
    :limit(:largest) => show(pricing.limits.largest)
    :limit(:check_up_to) => pricing.limits.check_up_to.with_commas()
    :limit(:easy_saving) => show(pricing.limits.easy_saving)
    :band(row, :from) => show(pricing.bands[row].from)
    :band(row, :to) => show(pricing.bands[row].to)
    :band(row, :flat) => show(pricing.bands[row].flat)
    :band(row, :rate) => show_rate(pricing.bands[row].rate)
    :band(row, :cap) => if pricing.bands[row].cap is some(cap) { show(cap) } else { "" }
    :band(row, :step) => if pricing.bands[row].step is some(size) { show(size) } else { "" }
    :band(row, :agent_flat) => show(pricing.bands[row].agent_flat)
    :band(row, :agent_rate) => show_rate(pricing.bands[row].agent_rate)
    :payment(row, :amount) => show(pricing.payments[row].amount)
    :payment(row, :count) => pricing.payments[row].count.with_commas()
  }
}

pub fn Cell.set(self, edit pricing: Pricing, typed: Str) {
  match self {
    :limit(field) => pricing.limits = changed_limits(pricing.limits, field, typed)
    :band(row, field) => pricing.bands[row] = changed_band(pricing.bands[row], field, typed)
    :payment(row, :amount) => pricing.payments[row].amount = amount(typed)
    :payment(row, :count) => pricing.payments[row].count = count(typed)
  }
}

fn changed_limits(limits: Limits, field: LimitField, typed: Str) -> Limits {
  match field {
    :smallest => with_permitted(limits, amount(typed), limits.largest)
    :largest => with_permitted(limits, limits.smallest, amount(typed))
    :check_up_to => Limits { ..limits, check_up_to: check_limit(typed) }
    :easy_saving => Limits { ..limits, easy_saving: amount(typed) }
  }
}

fn with_permitted(limits: Limits, smallest: Amount, largest: Amount) -> Limits {
  if not 0 < smallest <= largest {
    fail Refusal {
      message: "The smallest payment has to be above 0, and no more than the largest.",
    }
  }

  Limits { ..limits, smallest, largest }
}

fn changed_band(band: Band, field: BandField, typed: Str) -> Band {
  match field {
    :from => with_range(band, amount(typed), band.to)
    :to => with_range(band, band.from, amount(typed))
    :flat => Band { ..band, flat: amount(typed) }
    :rate => Band { ..band, rate: rate(typed) }
    :cap => Band { ..band, cap: if typed.is_blank() { none } else { amount(typed) } }
    :step => Band { ..band, step: if typed.is_blank() { none } else { step(typed) } }
    :agent_flat => Band { ..band, agent_flat: amount(typed) }
    :agent_rate => Band { ..band, agent_rate: rate(typed) }
  }
}

fn with_range(band: Band, from: Amount, to: Amount) -> Band {
  if from > to {
    fail Refusal { message: "A band can't end before it starts. Change its other end first." }
  }

  Band { ..band, from, to }
}

fn amount(typed: Str) -> Amount {
  typed_numbers.read_amount(typed)
    else fail Refusal { message: "Type cedis from 0 to 1,000,000, with at most two decimals." }
}

fn rate(typed: Str) -> Percent {
  typed_numbers.read_rate(typed)
    else fail Refusal { message: "Type a percentage from 0 to 100, with at most two decimals." }
}

fn step(typed: Str) -> Step {
  typed_numbers.read_step(typed)
    else fail Refusal { message: "Type 0.05 or 0.10, or leave it empty." }
}

fn count(typed: Str) -> Count {
  if typed_numbers.read_whole(typed) is some(number) and Count.of(number) is some(valid) {
    return valid
  }

  fail Refusal { message: "Type a whole number from 0 to 1,000,000,000." }
}

fn check_limit(typed: Str) -> CheckLimit {
  if typed_numbers.read_whole(typed) is some(number) and CheckLimit.of(number) is some(valid) {
    return valid
  }

  fail Refusal { message: "Type a whole number of cedis from 1 to 10,000." }
}
