// A review is a window of days. Its findings are worked out whenever they're asked for.
import error
import json { Json }
import sql { Row }
import time
import server/db { Page, Tx }
import server/http { Created }
import server/owned
import server/row
import server/verbs { Verbs }
import ./access { Admin, AnyAccount }
import ./rules/protection { Window }

pub fn add_routes(edit router: access.Router) {
  router.read("GET /reviews", list_reviews)
  router.change("POST /reviews", open_review)
}

pub data Review is Json, Row { id: Int, window: Window }

pub fn find(edit tx: Tx, id: Int) -> Review { error.found(tx.find<Review>(access.reviews(), id)) }

fn list_reviews(_: AnyAccount, paging: owned.Wanted<200>) -> Page<Review> {
  db.page<Review>(access.reviews(), "id desc", paging.page())
}

fn open_review(admin: Admin, edit tx: Tx, window: Window) -> Created<Review> {
  // Everyone would look idle on days that haven't come yet.
  if window.last_day > time.date(Clock.now()) {
    fail error.bad_request("the window can't end after today")
  }

  Created(row.required(tx.execute_one<Review>("""
    insert into {access.editable_reviews(admin)} (first_day, last_day, starter_days, leave_days)
    values ({window.first_day}, {window.last_day}, {window.starter_days}, {window.leave_days})
    returning *
    """)))
}
