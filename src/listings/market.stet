// Goes through the log and the exports by date, to find every listing and every skipped row.
part of listings

pub data Market { listings: List<Listing> = [], skipped: List<Skipped> = [] }

pub spec fn have_distinct_ids(all: [Listing]) -> Bool {
  every at, listing in all {
    every earlier in 0..at { all[earlier].id != listing.id }
  }
}

fn sort_by_line(edit reports: List<Skipped>) {
  reports.sort_by_int(report => report.line else panic("a row has a line"))
}

fn all_reports(of_log: [Skipped], misnamed: [Text], of_exports: [Skipped]) -> List<Skipped> {
  claim every report in of_log { result.has(report) }

  var reports = copy of_log
  sort_by_line(edit reports)
  reason = "its name isn't SOURCE-YYYY-MM-DD.csv or log.csv"
  reports + misnamed.sorted().map(file => Skipped { file, reason }) + of_exports
}

// Rows count in order of date. Within a day the exports come first, by name, and then the log.
pub fn follow(files: Feed, today: Day) -> Market {
  // No two listings have one id, so a choice names just one.
  claim have_distinct_ids(result.listings)

  // Nothing counts before its day has come.
  claim every listing in result.listings { listing.has_no_date_after(today) }

  // Each of the log's rows is reported, or else has its listing. If no export has carried that, it
  // asks what the row says until a later row's day.
  claim every at, row in files.log.rows {
    is_reported(row, result.skipped) or any listing in result.listings {
      listing.id == id_of(row)
        and (listing.was_carried or obeys(listing.askings, files.log.rows, at))
    }
  }

  // Each row that couldn't be read is reported.
  claim every report in files.log.skipped { result.skipped.has(report) }

  // Each change in what such a listing asks comes from one of its own rows.
  claim every listing in result.listings {
    listing.was_carried or comes_from(listing, files.log.rows)
  }

  claim every listing in result.listings {
    not listing.was_carried or any export in files.exports { advertises(export.value, listing.id) }
  }

  // A listing that the log doesn't mention asks the least of its sources, or nothing if it has
  // none.
  claim every listing in result.listings {
    is_logged(listing.id, files.log.rows) or is_least(listing.current_price(), listing.offers)
  }

  sheet = files.log.value
  var order = List.filled_by(sheet.rows.size, at => Size(at)), skipped = copy sheet.skipped
  order.sort_by_int(at => sheet.rows[at].day)
  var known = Map<ListingId, Listing>(), reuses = Reuses(sheet.unread)
  var sources = Sources(files.exports)
  for done, at in order {
    invariant is_known_until(known, today)
    invariant every later in order[done..] { is_known_until(known, sheet.rows[later].day) }
    invariant every report in sheet.skipped { skipped.has(report) }
    invariant sources.may_add_to(known)
    invariant every export in sources.pending {
      any given in files.exports { identical(export, given) }
    }

    invariant every id: ListingId {
      if is_carried(known, id) {
        any export in files.exports { advertises(export.value, id) }
      }
    }

    invariant is_explained(known, sheet.rows)
    invariant every used in order[..done] { is_counted(sheet.rows, used, known, skipped) }

    spec earlier = known
    sources.catch_up(edit known, edit reuses, min(sheet.rows[at].day, today))
    proof exports_leave_the_log_true(earlier, known, sheet.rows, skipped)
    add_or_report(edit known, edit reuses, edit skipped, sheet, at, today)
  }

  prove every at in 0..sheet.rows.size { order.has(at) }
  spec logged = known
  sources.catch_up(edit known, edit reuses, today)
  proof exports_leave_the_log_true(logged, known, sheet.rows, skipped)
  prove every at in 0..sheet.rows.size { is_counted(sheet.rows, at, known, skipped) }
  Market {
    listings: known.values(),
    skipped: all_reports(skipped, files.misnamed, sources.reports()),
  }
}
