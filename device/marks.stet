// Marks, by which a caller makes a byte faulty, as when replaying a real chip's bad bytes.

part of pagepair

pub type MarkError =
  | no_such_page    // The physical page's number is out of range.
  | no_such_byte    // The position is outside the page.
  | no_replacement  // The page holds data that the mark would lose, and no free frame took it.

MarkError is Shown {
  fn text(self) -> Text {
    match self {
      :no_such_page => "there's no physical page with that number"
      :no_such_byte => "a page has no byte at that position"
      :no_replacement =>
        "no replacement could be found for the page's data, so the byte isn't marked"
    }
  }
}

// Makes one byte of a physical page faulty for good, without spending a spare. Whether this
// succeeds or fails, every logical page reads as it did before.
pub fn Device.mark_faulty(edit self, physical_page: Int, position: Int) fails MarkError {
  claim terminates
  claim never panics except [too_many_writes]

  // The byte ends up faulty just when the mark succeeds.
  claim if succeeds { @faults_at(physical_page, position) > 0 }
  claim if fails :no_replacement { @faults_at(physical_page, position) == 0 }

  // No other byte is marked, though a copy's writes may find faults.
  claim before Page.mark_faulty(marked, at) { marked.number == physical_page and at == position }

  // A mark is refused only for the reason that it gives, and a caller's mistake changes nothing.
  claim (fails :no_such_page) == not 0 <= physical_page < @config.physical_pages
  claim (fails :no_such_page | :no_such_byte)
    == not (0 <= physical_page < @config.physical_pages and 0 <= position < @config.page_size)
  claim if fails :no_such_page | :no_such_byte { identical(self, old self) }
  claim if fails :no_replacement {
    @pool.free.is_empty() and identical(@frames, old @frames) and @pool.count_of(physical_page) == 0
  }

  // Nothing is written for a page that holds no data.
  claim if (old @pool).count_of(physical_page) > 0 { @costs() == (old self).costs() }

  // It's neither an acknowledged write nor a move, and it loses no data.
  claim @writes == old @writes
  claim @completed_moves == old @completed_moves and @abandoned_moves == old @abandoned_moves
  claim @logical_pages() == (old self).logical_pages()
  claim every logical_page in 0..@logical_pages() {
    @read(logical_page) == (old self).read(logical_page)
  }

  if not 0 <= physical_page < @config.physical_pages { fail :no_such_page }
  if not 0 <= position < @config.page_size { fail :no_such_byte }

  if @page_served_by(physical_page) is some(logical_page) {
    proof only_its_frame_has(self, logical_page, physical_page, position)
    edit frame = @frames[logical_page] else panic("the frame was just found")
    if frame.partner_has_byte(physical_page, position) {
      frame.mark_faulty(physical_page, position)
      return
    }

    prove frame.faults_at(physical_page, position) == 0

    // The data leaves first, since a mark can't be taken back. That puts this frame in the pool.
    if not @place(logical_page, frame.read(), since: @writes) {
      proof only_its_frame_has(self, logical_page, physical_page, position)
      @record_census()
      prove @is_recorded()
      fail :no_replacement
    }
  }

  @pool.mark_faulty(physical_page, position)
  @record_census()
}

// The logical page whose data is on this physical page, if any.
fn Device.page_served_by(self, number: Size) -> Size? {
  proved require number < @config.physical_pages
  claim never panics
  claim if result is some(logical_page) {
    @serves(number, logical_page)
  } else {
    @pool.count_of(number) == 1
  }

  @hints.find_frame(number, @frames)
}
