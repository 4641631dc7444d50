// Runs every timed job in test/, with the limit for an optimized build. The gate doesn't run this:
// `stet build slow/timed_layers.stet -o tmp/timed_layers && tmp/timed_layers`.
import ../test/jobs { optimized }
import ../test/long_borders { check_borders, check_county }
import ../test/many_members { check_many_members }
import ../test/timelines { check_timelines }
import ../test/winding_shapes { check_winding_shapes }

fn main() {
  check_many_members(optimized)
  check_timelines(optimized)
  check_county(optimized)
  check_borders(optimized)
  check_winding_shapes(optimized)
}
