// What a device reports of each physical page.

part of pagepair

pub type Role = single | paired(partner: Size) | unpaired

// The state of one physical page.
pub data PageReport {
  number: Size,
  role: Role,
  logical_page: Size?,  // the page that it serves, if any
  spares_used: Size,
  faulty_bytes: List<Size>,   // the positions that couldn't be patched, in ascending order
  physical_writes: Size = 0,  // the tries that were made on it, whether they held or failed
}

// Reports on every physical page, in order of number.
pub fn Device.inspect(self) -> List<PageReport> {
  claim every number: Size {
    reports_on(result, number) == Int(number < @config.physical_pages)
  }

  claim every i in 1..result.size { result[i - 1].number <= result[i].number }
  claim writes_in(result) == @costs().physical_writes
  claim every number: Size, at: Size { faults_in(result, number, at) == @faults_at(number, at) }

  var reports = @pool.unpaired.map(page => report_page(page, :unpaired, none))
  spec waiting = reports
  for done, slot in @pool.free.slots_in_order() {
    invariant every number: Size {
      reports_on(reports, number)
        == reports_on(waiting, number)
          + @pool.free.frames[..done].sum(free => free.count_of(number))
    }

    invariant writes_in(reports)
      == writes_in(waiting) + @pool.free.frames[..done].sum(free => free.page_writes())

    invariant every number: Size, at: Size {
      faults_in(reports, number, at)
        == faults_in(waiting, number, at)
          + @pool.free.frames[..done].sum(free => free.faults_at(number, at))
    }

    reports.append(report_frame(@pool.free.get(slot), none))
  }

  for logical_page, entry in @frames {
    invariant every number: Size {
      reports_on(reports, number)
        == @pool.count_of(number)
          + @frames[..logical_page].sum(held => held?.count_of(number) else 0)
    }

    invariant writes_in(reports)
      == @pool.page_writes() + @frames[..logical_page].sum(held => held?.page_writes() else 0)

    invariant every number: Size, at: Size {
      faults_in(reports, number, at)
        == @pool.faults_at(number, at)
          + @frames[..logical_page].sum(held => held?.faults_at(number, at) else 0)
    }

    if entry is some(frame) { reports.append(report_frame(frame, logical_page)) }
  }

  reports.sort_by(report => report.number)
  reports
}

spec fn reports_on(reports: [PageReport], number: Int) -> Int {
  reports.count(report => report.number == number)
}

spec fn writes_in(reports: [PageReport]) -> Int { reports.sum(report => report.physical_writes) }

spec fn faults_in(reports: [PageReport], number: Size, position: Size) -> Int {
  reports.sum(report => Int(report.number == number and report.faulty_bytes.has(position)))
}

fn report_frame(frame: Frame, logical_page: Size?) -> List<PageReport> {
  claim every number: Size { reports_on(result, number) == frame.count_of(number) }
  claim writes_in(result) == frame.page_writes()
  claim every number: Size, at: Size {
    faults_in(result, number, at) == frame.faults_at(number, at)
  }

  match frame {
    :single(page) => [report_page(page, :single, logical_page)]
    :pair(primary, backup) => [
      report_page(primary, :paired(backup.number), logical_page),
      report_page(backup, :paired(primary.number), logical_page),
    ]
  }
}

fn report_page(page: Page, role: Role, logical_page: Size?) -> PageReport {
  PageReport {
    number: page.number,
    role,
    logical_page,
    spares_used: page.spares_used(),
    faulty_bytes: page.faults.positions(),
    physical_writes: page.writes,
  }
}
