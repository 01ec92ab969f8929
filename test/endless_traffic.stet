// Runs the layouts that have a few dozen workers, with several seeds each.
import ./layouts { Layout, check_traffic }

fn main() {
  for layout in Layout.all.filter(layout => not layout.is_crush()) {
    for seed in 0..4 { check_traffic(layout, seed) }
  }
}
