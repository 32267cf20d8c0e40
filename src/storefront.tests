import ./samples { friday }

fn free(number: Int) -> Listed { :free(Free { number }) }

fn paid(number: Int, paid_since: Moment, paid_days: Positive) -> Listed {
  :paid(Paid { number, paid_since, paid_days })
}

test "a list is read in number order, with each episode's own period" {
  episodes: List<Listed> = [paid(3, friday(0), 1), free(1), paid(2, friday(-1), 35)]
  expect Listing { now: friday(0), episodes }.shelf(friday(0)).episodes
    == [:free, :paid(friday(-1), friday(4)), :paid(friday(0), friday(0) + 24h)]
}

test "a period too long to count never ends early" {
  listing = Listing { now: friday(0), episodes: [paid(1, friday(0), Int.max_value())] }
  expect listing.shelf(friday(0)).episodes[0] is :paid(_, until) and until > friday(500_000)
}

test "a list is refused if it has a gap or a repeat, or doesn't begin at 1" {
  (first, second) = each((1, 3), (1, 1), (2, 2), (0, 1), (2, 3))
  listing = Listing { now: friday(0), episodes: [free(first), free(second)] }
  expect listing.shelf(friday(0)) fails error.Error { .. }
}

test "the storefront's clock is used if it's within five minutes of the keeper's" {
  sign = each(1, -1)
  listing = Listing { now: friday(0), episodes: [] }
  expect listing.shelf(friday(0) + 5m * sign).as_of == friday(0)
  expect listing.shelf(friday(0) + (5m + 1ms) * sign) fails error.Error { .. }
}
