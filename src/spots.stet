// Finds the spot of each phrase on a page that has a leader line or a marker.
import ./leaders
import ./markers
import ./page { Page }
import ./remarks { Point, Remark }

pub data Spots { by_phrase: Map<Size, Point>, leader_cells: Set<Point> }

// Fails with a Remark if a line or a marker doesn't give one name one spot.
pub fn Spots.new(page: Page, edit warnings: List<Remark>) -> Spots {
  var leads = leaders.follow(page, edit warnings)
  markers.pair(page, leads.ticks, edit leads.spots, edit warnings)
  Spots { by_phrase: leads.spots, leader_cells: leads.cells }
}
