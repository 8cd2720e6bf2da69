// refunds settle [FILE]
// refunds audit [FILE] [--max-pieces N] [--tries N] [--seed N]
// refunds reconcile [FILE] [--totals]
//
// Reads orders from the named file, or from standard input if there's none.
import cli
import io
import json
import system
import ./audit { Audit }
import ./correction_limits
import ./names
import ./old_refund { OldRefund }
import ./orders { Order }
import ./payments
import ./report
import ./sheet
import ./splits { Count, PieceCount, Search }
import ./statement

// Works out partial refunds that add up.
type Command =
  | settle(file: cli.File?)               // print what each piece of each refund reverses
  | audit(file: cli.File?, AuditOptions)  // find splits that the old Go function gets wrong
  // print what to pay today, with corrections, as CSV
  | reconcile(file: cli.File?, ReconcileOptions)

data AuditOptions {
  max_pieces: PieceCount = 6,  // split each refund into at most N pieces
  tries: Count = 10_000,       // try at most N splits of each refund
  seed: Int = 1,               // choose another sample of splits
}

data ReconcileOptions {
  totals: Bool,  // add up the rows for each seller and currency
}

Command is cli.Cli

// Each holds the message for the user.
type Failure = bad_input(Text) | lost_output(Text)

fn read_orders(file: cli.File?) -> List<Order> {
  source = io.reader_or_stdin(file?.path()).read_all() catch e { fail Failure.bad_input("{e}") }
  orders.parse(source) catch e {
    fail Failure.bad_input(match e {
      json.Error(error) => "{error}"
      orders.BadOrder(order) => order.message()
    })
  }
}

fn print(output: Str) {
  io.with_stdout(add => add(output)) catch e {
    fail Failure.lost_output("the output is incomplete: {e}")
  }
}

fn run_settle(file: cli.File?) -> u8 {
  claim never uses OldRefund

  // An input that was read is never refused for payments that all agree.
  claim if fails :bad_input(_) {
    read_orders failed _ or any read_orders returned given {
      any order in given { not payments.all_explained(order, :exact) }
    }
  }

  all_orders = read_orders(file)
  payments.check_exact(all_orders) catch mismatch { fail Failure.bad_input(mismatch.message()) }
  print(all_orders.map(order => statement.text(order)).join("\n"))
  0
}

fn run_audit(file: cli.File?, options: AuditOptions) -> u8 {
  search = Search { max_pieces: options.max_pieces, tries: options.tries, seed: options.seed }
  all_orders = read_orders(file)
  var affected = 0
  for order in all_orders {
    audited = Audit.of(order, search) catch e {
      fail Failure.bad_input("order {order.id}: the old function failed: {e.message}")
    }

    if audited is some(found) and not found.is_clean() { affected += 1 }
    print(report.text(order, audited) + "\n")
  }

  print(report.summary(affected, all_orders.size))
  if affected > 0 { 1 } else { 0 }
}

fn run_reconcile(file: cli.File?, options: ReconcileOptions) -> u8 {
  // Nothing is listed for an order that may have been edited since it was paid.
  claim before sheet.of_rows(listed) { payments.check_correctable(listed) returned _ }
  claim before sheet.of_totals(listed) { payments.check_correctable(listed) returned _ }

  // Nor for one whose corrections are too large.
  claim before sheet.of_rows(listed) { correction_limits.check(listed) returned _ }
  claim before sheet.of_totals(listed) { correction_limits.check(listed) returned _ }

  all_orders = read_orders(file)
  payments.check_correctable(all_orders) catch mismatch {
    fail Failure.bad_input(mismatch.message())
  }

  correction_limits.check(all_orders) catch refused { fail Failure.bad_input(refused.message()) }

  print(if options.totals { sheet.of_totals(all_orders) } else { sheet.of_rows(all_orders) })
  0
}

fn run(command: Command) -> u8 {
  match command {
    :settle(file) => run_settle(file)
    :audit(file, options) => run_audit(file, options)
    :reconcile(file, options) => run_reconcile(file, options)
  }
}

// Every message is printed here, so none can have an id's control characters.
fn report_error(exit_code: u8, message: Str) -> u8 {
  io.report(exit_code, "refunds: {system.unquoted_line(names.escaped(message))}")
}

fn main() -> u8 {
  command = cli.read<Command>("refunds") catch e { return cli.report(e) }
  run(command) catch failure {
    match failure {
      :bad_input(message) => report_error(2, message)
      :lost_output(message) => report_error(3, message)
    }
  }
}
