// Each job on a large layer has to take under ten seconds. That needs an optimized build, so the
// gate doesn't run this:
// `stet build slow/timed_layers.stet -o tmp/timed_layers && tmp/timed_layers`.
import ../test/awkward_layers { check_awkward_layers }
import ../test/layers { Jobs }
import ../test/winding_layers { check_winding_layers }

fn main() {
  jobs = Jobs { time_limit: 10s }
  jobs.check_parcels()
  jobs.check_county_boxes()
  jobs.check_inland()
  jobs.check_borders()
  check_awkward_layers(jobs)
  check_winding_layers(jobs)
}
