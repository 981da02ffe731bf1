// A load of writes that favors some pages over the others.

import random { Rng }

pub data Workload {
  pages: Int,              // It uses the logical pages below this.
  hot_pages: Int = 0,      // The first so many are hot, and the rest are cold.
  hot_percent: Int = 100,  // the chance that a write goes to a hot page
  seed: Int = 0,           // chooses the pages and their contents
}

pub type WorkloadError = bad_pages | bad_hot_pages | bad_hot_percent

WorkloadError is Shown {
  fn text(self) -> LogLine {
    match self {
      :bad_pages => "the workload's pages must be from 1 to the number of logical pages"
      :bad_hot_pages => "the hot pages must be from 0 to the workload's pages"
      :bad_hot_percent => "the hot percentage must be from 0 to 100"
    }
  }
}

// Fails unless a device with this many logical pages can run the workload.
pub fn Workload.check(self, logical_pages: Int) fails WorkloadError {
  if not 1 <= @pages <= logical_pages { fail :bad_pages }
  if not 0 <= @hot_pages <= @pages { fail :bad_hot_pages }
  if not 0 <= @hot_percent <= 100 { fail :bad_hot_percent }
}

// Chooses the page to write, among the first `pages_in_use`.
internal fn Workload.draw_page(self, pages_in_use: Size, edit rng: Rng) -> Size {
  proved require pages_in_use > 0 and @hot_pages >= 0
  claim never panics
  claim result < pages_in_use

  hot = min(@hot_pages, pages_in_use)
  cold = pages_in_use - hot
  is_hot = cold == 0 or hot > 0 and rng.below(100) < @hot_percent
  if is_hot { rng.below(hot) } else { hot + rng.below(cold) }
}
