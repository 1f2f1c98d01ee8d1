// Groups the soil into beds, and totals each one.
import ./plan { Cell, Height, Plan }
import ./regions { Region, are_beside, is_one_patch, regions }
import ./verdict { Tally, Verdict, verdict_at }

// A bed is a patch of soil that's all at one height.
pub data Bed { height: Height, region: Region, tally: Tally }

pub spec fn adds_up(bed: Bed, plan: Plan, verdicts: [Verdict]) -> Bool {
  bed.tally.reachable
      == bed.region.cells.count(cell => verdict_at(plan, verdicts, cell) == :reachable)
    and bed.tally.reachable + bed.tally.unreachable() == bed.region.cells.size
}

// Each cell of soil is in just one bed. A bed is all at one height, and goes as far as that does.
pub spec fn are_all_the_beds(beds: [Bed], plan: Plan) -> Bool {
  (every cell: Cell {
    if plan.at(cell) is :bed(_) {
      any bed in beds { bed.region.cells.has(cell) }
    }
  })
    and (every bed in beds {
      is_one_patch(bed.region.cells)
        and every cell in bed.region.cells { plan.at(cell) == :bed(bed.height) }
    })
    and every j, later in beds {
      every bed in beds[..j] {
        every a in bed.region.cells {
          every b in later.region.cells {
            a != b and not (are_beside(a, b) and bed.height == later.height)
          }
        }
      }
    }
}

pub fn beds(plan: Plan, verdicts: [Verdict]) -> List<Bed> {
  proved require verdicts.size == plan.columns * plan.rows
  proved require every cell: Cell {
    if plan.at(cell) is :bed(_) { verdict_at(plan, verdicts, cell).is_soil() }
  }

  claim every bed in result { adds_up(bed, plan, verdicts) }
  claim are_all_the_beds(result, plan)

  soil = plan.cells().filter(cell => plan.at(cell) is :bed(_))
  regions(soil, cell => plan.at(cell)).map(region => bed_of(region, plan, verdicts))
}

fn bed_of(region: Region, plan: Plan, verdicts: [Verdict]) -> Bed {
  proved require verdicts.size == plan.columns * plan.rows
  proved require every cell in region.cells { verdict_at(plan, verdicts, cell).is_soil() }
  claim result.region == region and adds_up(result, plan, verdicts)
  claim plan.at(region.cells[0]) == :bed(result.height)

  :bed(height) = plan.at(region.cells[0]) else panic("these regions are all soil")
  Bed {
    height,
    region,
    tally: Tally.of(region.cells.map(cell => verdict_at(plan, verdicts, cell))),
  }
}
