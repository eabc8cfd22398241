import cli

import roam

import ./city

// Simulates a fleet of couriers on one server, and checks every datagram and message.
data Options {
  couriers: roam.Capacity = 50_000,  // how many sessions the server holds
  shift: Duration = 60s,             // how long they ride, in simulated time
  seed: Int = 1,
}

Options is cli.Cli {}

fn main() -> u8 {
  options = cli.read<Options>("fleet") catch e { return cli.report(e) }
  report = city.run_shift(options.couriers, options.shift, options.seed)
  for (count, what) in [
    (options.couriers, "couriers"),
    (report.address_changes, "changes of address"),
    (report.validations, "paths validated"),
    (report.datagrams, "datagrams sent"),
    (report.stragglers, "stragglers recognized"),
    (report.spoofed, "copies sent from a bystander's address"),
    (report.rejected, "datagrams rejected"),
    (report.messages, "messages delivered, whole and in order"),
    (report.closed, "sessions finished and closed, with the phone told why"),
  ] {
    Console.print("{count.with_commas().pad_start(11)} {what}")
  }

  Console.print("No rule was broken.")
  0
}
