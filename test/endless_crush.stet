// Runs the crowded layouts, which are far the slowest.
import ./layouts { Layout, check_traffic }

fn main() {
  for layout in Layout.all.filter(layout => layout.is_crush()) { check_traffic(layout, 0) }
}
