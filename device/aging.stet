// Writing to a device until it has worn out.

part of pagepair

pub type Workload = workload.Workload
pub type WorkloadError = workload.WorkloadError

// Ages the device until it can't hold a single page. It overwrites the logical pages in turn with
// random bytes, and gives up the last of them whenever a write is refused.
pub fn Device.wear_out(edit self, seed: Int = 0) {
  claim never panics except [too_many_writes]
  claim @census().capacity() == 0 and @stored_pages() == 0

  var rng = random.new(seed), pages_in_use = @frames.size, page = 0
  while pages_in_use > 0 {
    invariant every other, entry in @frames { other < pages_in_use or entry is none }
    invariant pages_in_use > 0 or @pool.free.size <= 1
    invariant @keeps_faults_of(old self)

    if page >= pages_in_use { page = 0 }
    @write(page, rng.bytes(@config.page_size)) catch error {
      if error is :no_such_page | :wrong_size { panic("only whole pages are written, in range") }
      prove @pool.free.size <= Int(@frames[page] is none)
      pages_in_use -= 1
      @forget(pages_in_use)
      continue
    }

    page += 1
  }
}

// Discards whatever is stored, and ages the device under a workload until it can't hold a single
// page. Returns how many writes the device had acknowledged at the workload's first refusal.
pub fn Device.wear_out_under(edit self, load: Workload) -> Size fails WorkloadError {
  claim never panics except [too_many_writes]
  claim succeeds
    == (1 <= load.pages <= @logical_pages()
      and 0 <= load.hot_pages <= load.pages
      and 0 <= load.hot_percent <= 100)
  claim if fails { identical(self, old self) }
  claim if succeeds { @census().capacity() == 0 and @stored_pages() == 0 }
  claim if succeeds { old @writes <= result <= @writes }

  load.check(@logical_pages())
  for page in 0..@frames.size { @forget(page) }

  var rng = random.new(load.seed), pages_in_use = load.pages, filled = 0
  var first_refusal: Size? = none
  while pages_in_use > 0 {
    invariant every other, entry in @frames { other < pages_in_use or entry is none }
    invariant pages_in_use > 0 or @pool.free.size <= 1
    invariant (first_refusal is none) == (pages_in_use == load.pages)
    invariant old @writes <= (first_refusal else @writes) <= @writes
    invariant @keeps_faults_of(old self)

    page = if filled < pages_in_use { filled } else { load.draw_page(pages_in_use, edit rng) }
    @write(page, rng.bytes(@config.page_size)) catch error {
      if error is :no_such_page | :wrong_size { panic("only whole pages are written, in range") }
      prove @pool.free.size <= Int(@frames[page] is none)
      if first_refusal is none { first_refusal = @writes }
      pages_in_use -= 1
      @forget(pages_in_use)
      continue
    }

    if page == filled { filled += 1 }
  }

  first_refusal else panic("a page is given up only at a refusal")
}
