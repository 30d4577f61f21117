// Which slab is open, and what's saved of it.
import router

import ../progress
import ../rules/catalog { SlabNumber }

pub var number = number_in_address()

// Each change of address begins another visit, even if it names the same slab.
pub var visits = 0

pub live level = catalog.level(@number)
pub live dealt = @level.design.deal()

// The pieces come from the save, so every tab that has this slab open shows the same ones.
pub live attempt = progress.attempt_at(@number)
pub live cuts = @attempt.cuts
pub live puzzle = @dealt.with_cuts(@cuts)
pub live presses = @attempt.presses
pub live hints = @attempt.hints
pub live round = @attempt.round

// The address says which slab is open, so that links and the Back button work.
task follow_address {
  restart on router.url

  @number = number_in_address()
  @visits += 1

  // The first unfinished slab may be another by the time of a reload or a Back, so it's named now.
  if router.query("slab") != "{@number}" {
    router.replace(router.with_current_query("?slab={@number}"))
  }
}

fn number_in_address() -> SlabNumber {
  named = router.query("slab")?.to_int() else 0
  SlabNumber.of(named) else progress.first_unfinished()
}

pub fn go_to(slab: SlabNumber) {
  if slab != @number { router.push("?slab={slab}") }
}
