// Reads the charges and the releases. They wait until every deed has been read, so that they can't
// change how anyone is numbered or spelled.
part of record

// They're read in the order that they're taken in, since a release needs a charge that's in force.
fn Reader.read_annotations(edit self) {
  for row in @unread_annotations.sorted_by(it => it.entry.day()) {
    _ = @read_annotation(row) catch e { @refuse(row.line, e) }
  }
}

fn Reader.read_annotation(edit self, row: Row) {
  kind = cells.charge_kind(row.kind)
  charge = if kind is some(laid) { @read_charge(row, laid) } else { @read_release(row) else return }
  deeds_before =
    @deeds.count(((line, deed)) => (deed.entry.day(), line) < (row.entry.day(), row.line))
  act: ActKind = if kind is none { :release } else { :charge }
  annotation = Annotation { entry: row.entry, charge, act, deeds_before }
  @latest_by_charge[cells.plain(charge.reference)] = annotation
  @annotations.push((row.line, annotation))
}

fn Reader.read_charge(edit self, row: Row, kind: ChargeKind) -> Charge {
  if cells.is_nobody(row.to) {
    fail Unreadable { reason: "A charge needs a holder. Name them in the “to” cell." }
  }

  Charge { reference: row.entry.reference, kind, holder: row.to, reach: @read_reach(row) }
}

fn Reader.read_reach(edit self, row: Row) -> Reach {
  if not cells.is_nobody(row.from) {
    giver = @person(cells.giver(row.from, if_not_one: one_giver_of_charge))
    return :holding(giver, cells.amount(row.share, @hectares))
  }

  if not cells.is_whole_property(row.share, @hectares) {
    fail Unreadable {
      reason: "A charge with no giver lies on the whole property. Name its giver, or leave its share empty.",
    }
  }

  :whole_property
}

const one_giver_of_charge = "A charge lies on one giver's holding. Give each a line, or name nobody if it's on the whole property."

// Returns the charge that's released, or none if that one's own line has been refused.
fn Reader.read_release(self, row: Row) -> Charge? {
  if not cells.is_nobody(row.from) or not cells.is_nobody(row.to) {
    fail Unreadable {
      reason: "A release has no giver or receiver. Leave those cells empty, and put the charge's reference in the share cell.",
    }
  }

  line = @references.line_of(row.share) else fail Unreadable {
    reason: if references.looks_invented(row.share) { names_line_number } else { names_no_charge },
  }

  if @latest_by_charge.get(cells.plain(row.share)) is some(latest) {
    if latest.act == :charge { return latest.charge }
    fail Unreadable {
      reason: "{latest.charge.reference} is already released by {latest.entry.reference}. Correct the reference, or take away one of the releases.",
    }
  }

  if @problems.any(problem => problem.line == line) { return none }
  if @unread_annotations.first_where(it => it.line == line and not cells.is_release(it.kind))
      is some(later) {
    fail Unreadable {
      reason: "{later.entry.reference} isn't in force until {later.entry.date_as_written}. Date its release after that, or on that day and on a lower line.",
    }
  }

  fail Unreadable { reason: names_no_charge }
}

const names_no_charge =
  "This names no charge. Put the reference of a mortgage, attachment or usufruct in the share cell."

const names_line_number = "A release can't go by a line's number. The charge needs a reference in its first cell, such as R-2, for the release to name."
