// The command that drives the library. It's the only module that reads files or the clock.
import cli
import io
import system
import time
import ./input
import ./ledger { Ledger }
import ./output
import ./policy { Policy }

// Says where each payment stands, and what to do about it next.
data Options {
  authorities: cli.File,    // the CSV table of who is authoritative about each step
  messages: MessageFiles,   // CSV files of messages, in any order
  rulings: List<cli.File>,  // a CSV file of what people have ruled
  now: time.Timestamp?,     // the time to decide at, in place of the clock's
  since: time.Timestamp?,   // leave out payments that have ended and have only earlier messages
  json: Bool,               // print a line of JSON for each payment, with its evidence
}

type MessageFiles = List<cli.File> where not it.is_empty()

Options is cli.Cli {
  authorities as "TABLE",
  messages as "MESSAGES",
  rulings as "--rulings FILE",
  now as "--now TIME",
  since as "--since TIME"
}

data Unreadable { message: Text }

fn read_file<T: Owned>(file: cli.File, parse: fn(Str) -> T fails input.InvalidInput) -> T {
  text = io.read_text(file.path()) catch e { fail Unreadable { message: e.unquoted() } }
  parse(text) catch e { fail Unreadable { message: "{file.text()}: {e}" } }
}

fn load(options: Options) -> (Policy, Ledger) {
  policy = read_file(options.authorities, text => input.read_policy(text))
  var ledger = Ledger.new()
  for file in options.messages {
    for entry in read_file(file, text => input.read_messages(text)) {
      ledger.record_checked(entry.payment, entry.message)
    }
  }

  // The rulings come last, since each has to match the messages.
  for file in options.rulings {
    for entry in read_file(file, text => input.read_rulings(text)) {
      ledger.rule(entry.payment, entry.vote, policy) catch e {
        fail Unreadable { message: "{file.text()}: line {entry.line}: {e} of {entry.payment}" }
      }
    }
  }

  (policy, ledger)
}

fn main() -> u8 {
  options = cli.read<Options>("payment-status") catch e { return cli.report(e) }

  // Nothing is printed until every file is read, since any row may change any decision.
  (policy, ledger) = load(options) catch e {
    return io.report(2, "payment-status: {system.unquoted_line(e.message)}")
  }

  now = options.now.map(given => given.moment()) else Clock.now()
  ids = match options.since {
    some(since) => ledger.ids_since(since.moment(), policy, now)
    none => ledger.ids()
  }

  left_out = ledger.size() - ids.size
  io.with_stdout(print => {
    for id in ids {
      assessment = ledger.assess_checked(id, policy, now)
      print(
        if options.json { output.as_json(id, assessment) } else { output.as_text(id, assessment) }
      )
    }

    if left_out > 0 and not options.json { print("({left_out} left out)\n") }
  }) catch e {
    return io.report(3, "payment-status: the output is incomplete: {e}")
  }

  0
}
