// refunds settle [FILE]
//
// Reads orders from the named file, or from standard input if there's none.
import cli
import io
import json
import system
import ./orders { Order }
import ./statement

// Works out partial refunds that add up.
type Command =
  | settle(file: cli.File?)  // print what each piece of each refund reverses

Command is cli.Cli

// Each holds the message for the user.
type Failure = bad_input(Text) | lost_output(Text)

fn read_orders(file: cli.File?) -> List<Order> {
  source = io.reader_or_stdin(file?.path()).read_all() catch e { fail Failure.bad_input("{e}") }
  orders.parse(source) catch e {
    fail Failure.bad_input(match e {
      json.Error(error) => "{error}"
      orders.BadOrder(order) => order.message()
    })
  }
}

fn print(output: Str) {
  io.with_stdout(add => add(output)) catch e {
    fail Failure.lost_output("the output is incomplete: {e}")
  }
}

fn settle(file: cli.File?) -> u8 {
  print(read_orders(file).map(order => statement.text(order)).join("\n"))
  0
}

fn run(command: Command) -> u8 {
  match command {
    :settle(file) => settle(file)
  }
}

fn report_error(exit_code: u8, message: Str) -> u8 {
  io.report(exit_code, "refunds: {system.unquoted_line(message)}")
}

fn main() -> u8 {
  command = cli.read<Command>("refunds") catch e { return cli.report(e) }
  run(command) catch failure {
    match failure {
      :bad_input(message) => report_error(2, message)
      :lost_output(message) => report_error(3, message)
    }
  }
}
