// Writing to a device until it has worn out.

part of pagepair

pub type Workload = workload.Workload
pub type WorkloadError = workload.WorkloadError

// Ages the device until it can't hold a single page. It overwrites the logical pages in turn with
// random bytes, and gives up the last of them whenever a write is refused.
pub fn Device.wear_out(edit self, seed: Int = 0) {
  claim never panics except [too_many_writes]
  claim @census().capacity() == 0 and @stored_pages() == 0

  _ = @write_until_worn_out(@frames.size, seed, :start_over)
}

// Discards whatever is stored, and ages the device under a workload until it can't hold a single
// page. Returns how many writes the device had acknowledged at the workload's first refusal.
pub fn Device.wear_out_under(edit self, load: Workload) -> Size fails WorkloadError {
  claim never panics except [too_many_writes]
  claim succeeds
    == (1 <= load.pages <= @logical_pages()
      and 0 <= load.hot_pages <= load.pages
      and 0 <= load.hot_percent <= 100)
  claim if fails { identical(self, old self) }
  claim if succeeds { @census().capacity() == 0 and @stored_pages() == 0 }
  claim if succeeds { old @writes <= result <= @writes }

  load.check(@logical_pages())
  for logical_page in 0..@frames.size { @forget(logical_page) }
  @write_until_worn_out(load.pages, load.seed, :draw_from(load))
}

// How the next page is chosen, once each page in use has been written in turn.
type AfterSweep = start_over | draw_from(Workload)

// Writes random bytes to the first `pages` logical pages, and gives up the last of them at each
// refusal, until none is left. Returns how many writes had been acknowledged at the first refusal.
fn Device.write_until_worn_out(edit self, pages: Size, seed: Int, after_sweep: AfterSweep) -> Size {
  proved require 1 <= pages <= @frames.size
  proved require every other, entry in @frames { other < pages or entry is none }
  proved require if after_sweep is :draw_from(load) { load.hot_pages >= 0 }
  claim never panics except [too_many_writes]
  claim @census().capacity() == 0 and @stored_pages() == 0
  claim old @writes <= result <= @writes
  claim if (old self).is_recorded() { @is_recorded() }
  claim (old @changes).is_prefix_of(@changes) and @keeps_faults_of(old self)

  var rng = random.new(seed), pages_in_use = pages, swept = 0
  var first_refusal: Size? = none
  while pages_in_use > 0 {
    invariant every other, entry in @frames { other < pages_in_use or entry is none }
    invariant pages_in_use > 0 or @pool.free.size <= 1
    invariant (first_refusal is none) == (pages_in_use == pages)
    invariant old @writes <= (first_refusal else @writes) <= @writes
    invariant @keeps_faults_of(old self)

    // The page is drawn before its contents. Another order would change the life of every seed.
    if swept >= pages_in_use and after_sweep is :start_over { swept = 0 }
    logical_page = match after_sweep {
      :draw_from(load) if swept >= pages_in_use => load.draw_page(pages_in_use, edit rng)
      else => swept
    }

    @write(logical_page, rng.bytes(@config.page_size)) catch error {
      if error is :no_such_page | :wrong_size { panic("only whole pages are written, in range") }
      prove @pool.free.size <= Int(@frames[logical_page] is none)
      if first_refusal is none { first_refusal = @writes }
      pages_in_use -= 1
      @forget(pages_in_use)
      continue
    }

    if logical_page == swept { swept += 1 }
  }

  first_refusal else panic("a page is given up only at a refusal")
}
