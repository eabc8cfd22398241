// One server holds 50,000 sessions through a shift. The run fails if any rule is broken.
import ../fleet/city

fn main() {
  report = city.run_shift(couriers: 50_000, shift: 20s, seed: 2)
  Console.print("{report}")
}
