// Payments between gardeners. One can depend on what its payee plants, so that a bargain doesn't
// have to rest on trust.
import ./garden { Bed, Crop, Plot, Spot }

// That a bed of the payee's holds a crop once the week's jobs are done, or that it doesn't.
pub data Condition { crop: Crop, spot: Spot, is_wanted: Bool }

pub data Payment { to: Size, coins: Size, condition: Condition? = none }

// This is the code that decides. Its spec is `rules_say_due`.
fn Payment.is_due(self, dug: [Plot]) -> Bool {
  condition = @condition else return true
  dug[@to].bed(condition.spot).holds(condition.crop) == condition.is_wanted
}

pub spec fn total(payments: [Payment]) -> Int { payments.sum(payment => payment.coins) }

pub spec fn paid_to(payee: Int, payments: [Payment]) -> Int {
  payments.sum(payment => if payment.to == payee { payment.coins } else { 0 })
}

// The terms of RULES.txt, given the payee's beds once the jobs are done.
pub spec fn Condition.is_met_by(self, bed: Bed) -> Bool {
  if bed.plant is some(plant) and plant.crop == @crop { @is_wanted } else { not @is_wanted }
}

// The spec of `Payment.is_due`: whether a payment's terms are met, going by the plots as the jobs
// left them.
pub spec fn rules_say_due(payment: Payment, dug: [Plot]) -> Bool {
  if payment.condition is some(terms) {
    payment.to < dug.size and terms.is_met_by(dug[payment.to].bed(terms.spot))
  } else {
    true
  }
}

pub fn can_afford(payments: [Payment], purse: Int) -> Bool {
  claim result == (total(payments) <= purse)

  if purse < 0 { return false }
  var left = purse
  for payment in payments {
    if payment.coins > left { return false }
    left -= payment.coins
  }

  true
}

// Makes the payments of one gardener.
fn pay(edit purses: [Int], payer: Size, payments: [Payment]) {
  claim purses.sum() == (old purses).sum()
  claim every plot in 0..purses.size {
    purses[plot]
      == old purses[plot]
        + paid_to(plot, payments)
        - if plot == payer { total(payments) } else { 0 }
  }

  for payment in payments {
    purses[payer] -= payment.coins
    purses[payment.to] += payment.coins
  }
}

// Makes everyone's payments. `due` has a list for each purse.
pub fn settle(purses: [Int], due: [List<Payment>]) -> List<Int> {
  require due.size == purses.size
  claim result.size == purses.size and result.sum() == purses.sum()
  claim every plot in 0..purses.size {
    result[plot] == purses[plot] - total(due[plot]) + due.sum(payments => paid_to(plot, payments))
  }

  var settled = copy purses
  for payer, payments in due {
    invariant every plot in 0..purses.size {
      settled[plot]
        == purses[plot]
          + due[..payer].sum(earlier => paid_to(plot, earlier))
          - if plot < payer { total(due[plot]) } else { 0 }
    }

    pay(edit settled, payer, payments)
  }

  settled
}

pub fn falling_due(payments: [Payment], dug: [Plot]) -> List<Payment> {
  claim total(result) <= total(payments)
  claim result == payments.filter(payment => rules_say_due(payment, dug))

  payments.filter(payment => payment.is_due(dug))
}
