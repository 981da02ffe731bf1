// Wear leveling, which moves data that nobody rewrites so that its frame takes a share of the wear.

part of pagepair

fn Config.levels(self) -> Bool { @leveling_interval > 0 }

// Moves the oldest page, so that its frame takes a share of the wear. A page that's younger than
// one write for each physical page is left alone.
fn Device.level(edit self) {
  proved require @tried_moves() < @intervals()
  claim terminates
  claim never panics except [too_many_writes]
  claim @config == old @config and @writes == old @writes
  claim if (old self).is_recorded() { @is_recorded() }
  claim (old @changes).is_prefix_of(@changes) and @keeps_faults_of(old self)

  // One move is tried if the oldest page is old enough, and otherwise nothing changes.
  claim @completed_moves >= old @completed_moves and @abandoned_moves >= old @abandoned_moves
  claim if (old @ages).oldest() is some((_, since)) and @writes - since >= @config.physical_pages {
    @tried_moves() == (old self).tried_moves() + 1
  } else {
    identical(self, old self)
  }

  claim Device.place.calls.size == @tried_moves() - (old self).tried_moves()
  claim if @completed_moves > old @completed_moves { @pool.free.size >= 1 }
  claim if @abandoned_moves > old @abandoned_moves {
    @pool.free.is_empty() and identical(@frames, old @frames) and identical(@ages, old @ages)
  }

  // A move never changes what any page reads.
  claim @stored_pages() == (old self).stored_pages()
  claim every other, entry in @frames { (entry is none) == ((old @frames)[other] is none) }
  claim every other in 0..@logical_pages() { @read(other) == (old self).read(other) }

  (logical_page, since) = @ages.oldest() else return
  if since > @writes - @config.physical_pages { return }

  frame = @frames[logical_page] else panic("only stored pages have an age")
  if @place(logical_page, frame.read(), since: @writes) {
    @completed_moves += 1
  } else {
    @abandoned_moves += 1
  }

  @record_census()
}

spec fn Device.tried_moves(self) -> Int { @completed_moves + @abandoned_moves }

// How many whole leveling intervals have passed.
spec fn Device.intervals(self) -> Int {
  if @config.leveling_interval == 0 { 0 } else { @writes / @config.leveling_interval }
}
