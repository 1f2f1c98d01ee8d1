// Saves the plan and the chair as a file, and opens one again.
import browser
import json { Json }
import widgets/toasts
import ./design
import ./painting
import ../rules/chair { Chair }
import ../rules/plan { Plan }

pub data PlanFile { plan: Plan, chair: Chair }
pub PlanFile is Json { is_saved = true }

// The largest plan comes to a small part of this.
const most_bytes = 2_000_000

pub fn download() {
  text = json.encode(PlanFile { plan: design.layout, chair: design.wheelchair })
  Files.download(File([text], "patio.json", type: "application/json"))
}

pub action open(file: File) {
  overlap if running

  text = if Files.size(file) > most_bytes { none } else { await Files.read_text(file) }
  opened = json.try_decode<PlanFile>(text else "") else {
    toasts.show("That isn't a patio that was saved from this page.", kind: :error)
    return
  }

  if await painting.replace_plan(opened.plan) and opened.chair != design.wheelchair {
    await offer(opened.chair)
  }
}

// The file may be from a friend or a builder, so its chair doesn't replace hers unasked.
fn offer(theirs: Chair) {
  if not await toasts.show_with_button(
    "This patio was planned for another chair.",
    "Use that chair",
  ) {
    return
  }

  design.catch_up()
  offer_way_back(design.wheelchair)
  design.change_chair(it => it = theirs)
}

// Undo only covers the plan, so the way back to her own chair stays on the screen. While it's
// there, the chair that's kept isn't hers, and so a later call is skipped.
action offer_way_back(hers: Chair) {
  skip if running

  notice = "That chair has replaced your measurements."
  if await toasts.show_with_button(notice, "Bring mine back", duration: 0s) {
    design.change_chair(it => it = hers)
  }
}
