// The monthly form, as a volunteer sees it.
import time
import server/backend { Now, User }
import ../share/duty { Duty }
import ../share/request { Request }
import ../share/slot { Slot }
import ./access
import ./access { Viewer }
import ./branch_time
import ./moving
import ./sample
import ./session { BookCount, Session }
import ./signing
import ./state { State }
import ./timetable
import ./withdrawing
import ./withdrawing { Warning }

// `warning` is none if the viewer may not take this name off.
pub data Signature {
  key person_id: Text,
  name: Text,
  duty: Duty,
  is_mine: Bool,
  warning: Warning?,

  // The roles that the viewer could move it to.
  may_move_to: List<Duty>,
}

pub data Row {
  key slot: Slot,
  signatures: List<Signature>,
  reserved_books: BookCount,
  is_open: Bool,
  called_off: Text?,
  has_ended: Bool,
  deciding_duty: Duty?,
  may_sign: List<Duty>,
  may_manage: Bool,

  // The requests that stand, and those of them that the viewer could take or cancel.
  requests: List<Request>,
  asked_of_me: List<Request>,
  may_cancel: List<Request>,

  // The others that the viewer could make.
  may_ask: List<Request>,
  i_said_no: Bool,
}

pub data Sheet {
  month: time.YearMonth,
  today: time.Date,
  is_up: Bool,
  may_plan: Bool,
  may_load_sample: Bool,
  rows: List<Row>,
}

// Gives this month's sheet unless another is asked for.
export query sheet(user: User, db: State, now: Now, month: time.YearMonth?) -> Sheet {
  claim succeeds == access.may_see_roster(db, user.id, user.role)
  claim if succeeds {
    result.month == (month else branch_time.today(now).year_month())
      and every shown in result.rows {
        db.sessions.row(shown.slot) is some(session) and shown.is_true_to(session, now)
      }
  }

  // With the claim on `notice.week`, this has the notice agree with the stamps that people see.
  claim if succeeds {
    every slot: Slot {
      if slot.date.year_month() == result.month and db.sessions.row(slot) is not none {
        any shown in result.rows { shown.slot == slot }
      }
    }
  }

  viewer = access.viewer(db, user)
  today = branch_time.today(now)
  shown = month else today.year_month()
  Sheet {
    month: shown,
    today,
    is_up: db.is_up(shown),
    may_plan: viewer.is_librarian and timetable.may_put_up(shown, now),
    may_load_sample: viewer.is_librarian and sample.may_load(db),
    rows: rows_for(db, viewer, now, db.sessions_between(shown.first_day(), shown.last_day())),
  }
}

// `could_open` has the sessions of the next four weeks that this volunteer alone would open.
pub data Mine { signed: List<Row>, asked: List<Row>, could_open: List<Row> }

export query mine(user: User, db: State, now: Now) -> Mine {
  viewer = access.viewer(db, user)
  pick_mine(rows_for(db, viewer, now, db.coming_sessions(now)), branch_time.today(now))
}

fn pick_mine(rows: [Row], today: time.Date) -> Mine {
  Mine {
    signed: rows.filter(it => it.signatures.any(signature => signature.is_mine)),
    asked: rows.filter(it => not it.asked_of_me.is_empty()),
    could_open: rows.filter(it => {
      it.deciding_duty is some(duty)
        and it.may_sign.has(duty)
        and time.days_between(today, it.slot.date) < 28
    }),
  }
}

pub fn rows_for(db: State, viewer: Viewer, now: Moment, sessions: [(Slot, Session)]) -> List<Row> {
  sessions.map(((slot, session)) => row(db, viewer, now, slot, session))
}

spec fn Row.is_true_to(self, session: Session, now: Moment) -> Bool {
  @is_open == session.is_open()
    and @called_off == session.called_off
    and @has_ended == (session.ends <= now)
    and @reserved_books == session.reserved_books
    and @deciding_duty == (if now < session.ends { session.deciding_duty() } else { none })
    and (every request: Request {
      @requests.has(request) == (now < session.ends and session.requests.has(request))
    })
    and @signatures.size == session.lines.size
    and (every id, _ in session.lines {
      any signature in @signatures { signature.person_id == id }
    })
    and every signature in @signatures { session.lines.get(signature.person_id) == signature.duty }
}

pub fn row(db: State, viewer: Viewer, now: Moment, slot: Slot, session: Session) -> Row {
  claim result.slot == slot and result.is_true_to(session, now)
  claim every signature in result.signatures {
    signature.is_mine == (signature.person_id == viewer.id)
  }

  // The form offers just the lines that signing would give.
  claim if identical(db.sessions.row(slot), some(session)) {
    every duty: Duty {
      result.may_sign.has(duty) == signing.has_line_for(db, now, slot, viewer.id, duty)
    }
  }

  // Its viewer is asked about just the requests that they could take.
  claim if identical(db.sessions.row(slot), some(session)) {
    every request: Request {
      result.asked_of_me.has(request) == db.asks(viewer.id, slot, request, now)
    }
  }

  // The form offers a withdrawal to just those who may make it, with a warning that's true.
  claim every signature in result.signatures {
    if now < session.ends and (signature.person_id == viewer.id or viewer.is_librarian) {
      signature.warning is some(warning)
        and warning.slot == slot
        and warning.person_id == signature.person_id
        and warning.describes(session)
    } else {
      signature.warning is none
    }
  }

  // It offers them just the moves for which there's a line.
  claim if identical(db.sessions.row(slot), some(session)) {
    every signature in result.signatures {
      every to: Duty {
        signature.may_move_to.has(to)
          == ((signature.person_id == viewer.id or viewer.is_librarian)
            and moving.has_line_for(db, now, slot, signature.person_id, signature.duty, to))
      }
    }
  }

  has_ended = session.has_ended(now)
  requests = session.standing_requests(now)
  Row {
    slot,
    signatures: session.lines.map((id, duty) => Signature {
      person_id: id,
      name: access.name_of(db, viewer, id),
      duty,
      is_mine: id == viewer.id,
      warning: if viewer.may_change_line(id) and not has_ended {
        withdrawing.warning_for(slot, session, id, duty)
      } else {
        none
      },
      may_move_to: if viewer.may_change_line(id) and not has_ended {
        moving.choices(db, session, id, duty)
      } else {
        []
      },
    }),
    reserved_books: session.reserved_books,
    is_open: session.is_open(),
    called_off: session.called_off,
    has_ended,
    may_manage: viewer.is_librarian and not has_ended,
    deciding_duty: if has_ended { none } else { session.deciding_duty() },
    may_sign: Duty.all.filter(
      duty => not has_ended and signing.refusal(db, session, viewer.id, duty) is none
    ),
    requests,
    asked_of_me: requests.filter(request => db.could_take(viewer.id, session, request)),
    may_ask: session.possible_requests()
      .filter(request => not has_ended and viewer.may_ask(request) and not requests.has(request)),
    may_cancel: requests.filter(request => viewer.may_ask(request)),
    i_said_no: session.said_no.has(viewer.id),
  }
}
