// The patches that she can't get to, and that are worth listing.
import ./floor { Floor }
import ./pose { points_on }
import ./regions { Region }
import ./verdict { Verdict, patches }

pub fn cut_offs(floor: Floor, verdicts: [Verdict]) -> List<Region> {
  proved require verdicts.size == floor.plan.columns * floor.plan.rows

  patches(floor.plan, verdicts, :cut_off).filter(region => is_roomy(floor, region))
}

// A strip that's narrower than the chair isn't worth calling cut off.
fn is_roomy(floor: Floor, region: Region) -> Bool {
  region.cells.any(cell => points_on(cell).any(point => floor.has_room(point, floor.chair.width)))
}
