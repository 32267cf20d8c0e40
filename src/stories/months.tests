// Months of changes to owl, which are made both to the keeper and to the plain model.
import time
import server/scenarios { Peers, power_loss }
import ../calendar { Weekday }
import ../samples { friday }
import ../services { Services }
import ./model { Issued, Model, News }
import ./series { Series, owl, pause }
import ./stage { afresh, once, wait_until, with_owl }

with scenarios
with Peers = Services {}

type Few = Int where 1 <= it <= 4
type NoneOrFew = Int where 0 <= it <= 3
type Period = Int where 1 <= it <= 30
type Gap = Int where 0 <= it <= 22

type Change =
  | upload(count: Few)
  | set_preview(Few)
  | set_period(Period)
  | set_day(Weekday)
  | end_after(episodes: Few)
  | go_on
  | skip_next_release
  | sell_by_hand
  | sell_in_stop(after: Gap, count: Few)  // by hand, after that many days with no keeper
  | free_newest_by_hand
  | free_oldest_by_hand(count: Few)
  | free_later_by_hand(past_oldest: Few)
  | add_as_free(count: Few)
  | charge_again
  | power_cut
  | skip_one_more_release
  | end_breaks
  | switch_notices
  | switch_refusal
  | start_afresh(sold: NoneOrFew, freed: NoneOrFew)  // by hand, in the stop that afresh then ends

// Each change is followed by some days with no keeper, and then by one run.
type Story = List<(Change, Gap)> where it.size <= 16

fn evening(day: Int) -> Moment { friday(0) + 1h + 24h * (day - 4) }

fn write_calendar_of(plain: Model) {
  days_off = plain.days_off.map(day => "{time.date(evening(day))}")
  owl.set("day", Weekday.all[plain.weekday].name)
  owl.set("preview", plain.preview)
  owl.set("paid_days", plain.paid_days)
  owl.set("last_episode", plain.last_episode)
  owl.set("notices", plain.has_notices)
  owl.set("breaks", days_off.map(date => pause(date, date)))
}

fn add_as_paid(edit plain: Model) {
  plain.sell()
  Series { ..owl, paid_days: plain.paid_days }.sell_by_hand(evening(plain.today))
}

fn make_change(change: Change, edit plain: Model) {
  match change {
    :upload(count) => for _ in 0..count {
      plain.uploaded += 1
      owl.upload(plain.uploaded)
    }
    :set_preview(preview) => plain.preview = preview
    :set_period(days) => plain.paid_days = days
    :set_day(day) => plain.set_weekday(Int(day))
    :end_after(episodes) => plain.last_episode = plain.episodes.size + episodes - 1
    :go_on => plain.last_episode = none
    :skip_next_release => plain.days_off.push(plain.next_usual_day())
    :sell_by_hand => {
      plain.count_staff_sale()
      add_as_paid(edit plain)
    }
    :sell_in_stop(after, count) => {
      for _ in 0..after { plain.pass_day() }
      for _ in 0..count { make_change(:sell_by_hand, edit plain) }
    }
    :free_newest_by_hand => {
      plain.episodes[plain.episodes.size - 1].is_free = true
      owl.set_free(plain.episodes.size, true)
    }
    :free_oldest_by_hand(count) => for _ in 0..count {
      oldest = plain.episodes.find_where(issued => not issued.is_free) else break
      plain.episodes[oldest].is_free = true
      owl.set_free(oldest + 1, true)
    }
    :free_later_by_hand(past_oldest) => if plain.paid_episodes().get(past_oldest) is some(episode) {
      plain.episodes[episode - 1].is_free = true
      owl.set_free(episode, true)
    }
    :add_as_free(count) => for _ in 0..count {
      plain.episodes.push(Issued { promised_until: plain.today, is_free: true })
      owl.add_as_free()
    }
    :charge_again => owl.set_free(plain.announced, false)
    :power_cut => power_loss()
    :skip_one_more_release => plain.days_off.push(plain.next_release_day())
    :end_breaks => plain.days_off.retain(day => day <= plain.today)
    :switch_notices => plain.has_notices = not plain.has_notices
    :switch_refusal => {
      plain.refuses_notices = not plain.refuses_notices
      Peers.reception = if plain.refuses_notices { :refuse(503) } else { :accept }
    }
    :start_afresh(sold, freed) => {
      for _ in 0..sold { add_as_paid(edit plain) }
      for _ in 0..freed { make_change(:free_oldest_by_hand(1), edit plain) }
    }
  }

  write_calendar_of(plain)
}

fn release_time(day: Int) -> Moment { evening(day) - 1h }

fn body_of(news: News) -> Text {
  match news {
    :on_sale(episode) => owl.on_sale(episode)
    :late(day) => owl.late(release_time(day))
    :moved(day, next) => owl.moved(release_time(day), next.map(release_time))
    :on_break(next) => owl.on_break(next.map(release_time))
  }
}

fn compare_with_model(uploaded: Int, has_notices: Bool, story: [(Change, Gap)]) {
  with_owl(uploaded, () => {
    var plain = Model { uploaded, has_notices }
    for turn, (change, gap) in story {
      paid = plain.paid_episodes()
      make_change(change, edit plain)
      for _ in 0..gap { plain.pass_day() }

      // Each run is a minute later in its day than the last, so a promise that ends today has
      // ended.
      wait_until(evening(plain.today) + 1m * (turn + 1))
      if change is :start_afresh(sold, freed) {
        added = List.filled_by(sold, i => plain.episodes.size - sold + i + 1)
        plain.start_afresh((paid + added).first_items(freed))
        expect afresh(owl).exit_code == 0
      }

      plain.visit()
      _ = once()
      expect owl.letters() == plain.letters() and Peers.announced() == plain.announcements()
      expect Peers.told() == plain.told.map(body_of)
    }
  })
}

test "the storefront, the announcements and the notices match a plain model" (
  is_ahead: Bool,
  has_notices: Bool,
  story: Story,
) {
  compare_with_model(if is_ahead { 12 } else { 3 }, has_notices, story)
}

test "a story with every kind of change matches the model" {
  compare_with_model(3, each(false, true), [
    (:upload(2), 4),
    (:set_period(30), 7),
    (:skip_next_release, 14),
    (:upload(4), 0),
    (:set_period(3), 22),
    (:free_newest_by_hand, 6),
    (:set_preview(4), 1),
    (:upload(4), 13),
    (:sell_by_hand, 7),
    (:charge_again, 2),
    (:set_preview(1), 12),
    (:power_cut, 7),
    (:end_after(1), 22),
    (:power_cut, 22),
    (:go_on, 0),
    (:upload(1), 7),
    (:upload(4), 0),
    (:set_day(:sunday), 10),
    (:set_day(:monday), 5),
    (:set_day(:thursday), 7),
    (:free_oldest_by_hand(4), 0),
    (:add_as_free(4), 14),
    (:upload(4), 7),
    (:upload(4), 14),
    (:skip_one_more_release, 0),
    (:skip_one_more_release, 3),
    (:switch_refusal, 7),
    (:end_breaks, 7),
    (:switch_refusal, 1),
    (:switch_notices, 22),
  ])
}

test "whenever the staff sell into a preview of any length, the series matches the model" (
  preview: Few,
  is_ahead: Bool,
  ends_after: Few?,
  sales: [(Gap, Few, Gap); 3],
) {
  var story: List<(Change, Gap)> = [(:set_preview(preview), 0)]
  if ends_after is some(episodes) { story.push((:end_after(episodes), 0)) }
  for (after, count, gap) in sales { story.push((:sell_in_stop(after, count), gap)) }
  compare_with_model(if is_ahead { 20 } else { 3 }, true, story)
}

// Here the days are close together, so that several changes fall in one week.
test "however its day is changed, and whatever became of that week, the series matches the model" (
  is_ahead: Bool,
  turns: [(Weekday, NoneOrFew, NoneOrFew); 6],
) {
  var story = List<(Change, Gap)>()
  for (day, other, gap) in turns {
    others: List<Change> = [:power_cut, :skip_next_release, :start_afresh(0, 0), :upload(1)]
    story.extend([(others[other], gap), (:set_day(day), gap)])
  }

  compare_with_model(if is_ahead { 12 } else { 3 }, true, story)
}

test "a story with several fresh starts matches the model" {
  compare_with_model(20, each(false, true), [
    (:start_afresh(0, 0), 22),
    (:set_period(30), 22),
    (:start_afresh(each(0, 2), each(0, 1, 3)), 20),
    (:free_oldest_by_hand(1), 0),
    (:start_afresh(0, each(0, 1)), 9),
    (:skip_next_release, 3),
    (:start_afresh(1, 1), 14),
    (:power_cut, 22),
  ])
}

test "a fresh start matches the model, whatever the staff have freed out of order" (
  before: [Few; 2],
  during: NoneOrFew,
  after: Story,
) {
  var story: List<(Change, Gap)> = [(:set_period(30), 22), (:power_cut, 22)]
  for past_oldest in before { story.push((:free_later_by_hand(past_oldest), 0)) }
  story.push((:start_afresh(0, during), 22))
  compare_with_model(20, false, story + after.first_items(4) + [(:power_cut, 22)])
}

test "a fresh start matches the model if paid episodes are waiting behind back issues" {
  compare_with_model(12, false, [
    (:set_period(30), 13),
    (:end_after(1), 14),
    (:add_as_free(2), 7),
    (:sell_by_hand, 0),
    (:start_afresh(0, each(0..=3)), 10),
    (:go_on, 22),
    (:power_cut, 22),
  ])
}
