// Builds bench/tables.stet and runs it, since a script itself isn't optimized. That fails if a
// blend takes too long.

import exec

fn main() {
  _ = exec.output("stet build bench/tables.stet -o tmp/tables")
  Console.print(exec.output("tmp/tables"))
}
