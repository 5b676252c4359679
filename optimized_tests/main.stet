// Runs the groups of tests that its arguments name. A test that fails panics.
import ./blocks
import ./large
import ./margins
import ./odds

fn main() {
  for group in Env.args() {
    match group.utf8_lossy() {
      "blocks" => blocks.run()
      "large" => large.run()
      "margins" => margins.run()
      "odds" => odds.run()
      else => panic("there's no such group of tests")
    }
  }
}
