// What needs the librarian's attention in the next two weeks.
import time
import server/backend { Now, Staff, User }
import ../share/request { Request }
import ./access
import ./branch_time
import ./door
import ./roster
import ./roster { Row }
import ./sample
import ./session { Session }
import ./state { State }

// `asked` counts the people who could take it, and `said_no` those of them who have said no.
pub data OpenRequest { row: Row, request: Request, asked: Int, said_no: Int }

// `closed` has the sessions that aren't stamped Open. Of those that are called off, it has only the
// ones with reserved books, whose readers will need telling.
pub data Fortnight {
  today: time.Date,
  planned: Int,
  open: Int,
  closed: List<Row>,
  requests: List<OpenRequest>,
  door_weeks: List<time.Date>,
  has_sample: Bool,
  missing_sheet: time.YearMonth?,
}

export query fortnight(staff: Staff, db: State, now: Now) -> Fortnight {
  viewer = access.viewer(db, User.of_staff(staff))
  today = branch_time.today(now)
  last_day = today.plus_days(13) else today
  coming = db.sessions_between(today, last_day).filter(((_, session)) => not session.has_ended(now))
  rows = roster.rows_for(db, viewer, now, coming)
  Fortnight {
    today,
    planned: rows.count(row => row.called_off is none),
    open: rows.count(row => row.is_open),
    closed: rows.filter(
      row => not row.is_open and (row.called_off is none or row.reserved_books > 0)
    ),
    requests: coming.flat_map(((slot, session)) => {
      session.requests.map(request => {
        tally(db, roster.row(db, viewer, now, slot, session), session, request)
      })
    }),
    door_weeks: door.weeks_to_check(db, today),
    has_sample: sample.is_loaded(db),
    missing_sheet: [today.year_month(), last_day.year_month()].first_where(
      month => not db.is_up(month)
    ),
  }
}

fn tally(db: State, take row: Row, session: Session, request: Request) -> OpenRequest {
  asked = db.volunteers.all().keys().filter(id => db.could_take(id, session, request))
  OpenRequest {
    row,
    request,
    asked: asked.size,
    said_no: asked.count(id => session.said_no.has(id)),
  }
}
