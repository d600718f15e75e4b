// Checks that the parts of a ledger fit together, as they may not in one that was read from JSON.
// Its amounts can be any size, so they're added up as i128s.

part of ledger

// The part of a ledger that doesn't fit the rest. Runs, payments and transfers are numbered from 1.
pub type Mismatch =
  | repeated_family(Text)
  | run(number: Int, label: Text)
  | payment(number: Int)
  | transfer(number: Int)
  | balance(family: Text)

pub Mismatch is Shown {
  fn text(self) -> Text {
    what = match self {
      :repeated_family(name) => "a second balance for \"{name}\""
      :run(number, label) => "{labeled_run(number, label)},"
      :payment(number) => "payment {number}"
      :transfer(number) => "transfer {number}"
      :balance(name) => "the balance for \"{name}\""
    }

    "{what} doesn't fit the rest of the result, so the term has to be settled again"
  }
}

internal fn Ledger.check(self) fails Mismatch {
  claim never panics
  claim succeeds == @fits_together()

  if trips.first_repeat(@balances.map(each => each.family)) is some(name) {
    fail :repeated_family(name)
  }

  for at, run in @runs {
    if not run_fits(run, @balances) { fail :run(at + 1, run.label) }
  }

  for at, payment in @payments {
    if not payment_fits(payment, @balances) { fail :payment(at + 1) }
  }

  for at, transfer in @transfers {
    if not transfer_fits(transfer, @balances) { fail :transfer(at + 1) }
  }

  for member, each in @balances {
    if not totals_fit(each, member, @runs, @payments) or not is_cleared(each, @transfers) {
      fail :balance(each.family)
    }
  }
}

fn run_fits(run: SettledRun, balances: [Balance]) -> Bool {
  claim never panics
  claim result == is_run_among(balances, run)

  if run.shares().size != balances.size or run.riders.size != balances.size { return false }
  for member, share in run.shares() {
    if share.family != balances[member].family { return false }

    // A family that was absent may have no line for the run, so a charge would be hidden.
    if run.riders[member] == 0 and share.total != 0 { return false }
  }

  balances.any(each => each.family == run.driver())
    and run.shares().sum(share => cents(share.total)) == cents(run.cost())
}

fn payment_fits(payment: Payment, balances: [Balance]) -> Bool {
  balances.any(each => each.family == payment.from)
    and balances.any(each => each.family == payment.to)
}

fn transfer_fits(transfer: Transfer, balances: [Balance]) -> Bool {
  transfer.amount > 0
    and balances.any(each => each.family == transfer.from and each.balance < 0)
    and balances.any(each => each.family == transfer.to and each.balance > 0)
}

fn totals_fit(each: Balance, member: Int, runs: [SettledRun], payments: [Payment]) -> Bool {
  proved require every run in runs { 0 <= member < settlement_of(run).shares.size }
  claim never panics
  claim result
    == (is_balance_of(member, runs, payments, each) and -max_total <= each.balance <= max_total)

  shares = runs.sum(run => cents(run.shares()[member].total))
  drove = runs.sum(run => cents(run.cost_if_driven_by(each.family)))
  sent = payments.sum(made => if made.from == each.family { cents(made.amount) } else { 0 })
  received = payments.sum(made => if made.to == each.family { cents(made.amount) } else { 0 })
  cents(each.shares) == shares
    and cents(each.drove) == drove
    and cents(each.sent) == sent
    and cents(each.received) == received
    and cents(each.balance) == drove + sent - shares - received
    and -max_total <= each.balance <= max_total
}

fn is_cleared(each: Balance, transfers: [Transfer]) -> Bool {
  claim never panics
  claim result == (gain(transfers, each.family) == each.balance.units)

  cents(each.balance) == transfers.sum(
    transfer => (if transfer.to == each.family { cents(transfer.amount) } else { 0 })
      - if transfer.from == each.family { cents(transfer.amount) } else { 0 }
  )
}

fn cents(amount: Money) -> i128 { amount.units }
