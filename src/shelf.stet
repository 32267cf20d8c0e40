// A series as the storefront lists it.

// A paid episode has been on sale `since` one time, and its promise lasts `until` another.
pub type Offer = paid(since: Moment, until: Moment) | free

// `as_of` is the time of the list, by the storefront's own clock. Episode 1 comes first.
pub data Shelf { as_of: Moment, episodes: List<Offer> }

pub fn Shelf.is_free(self, episode: Int) -> Bool {
  claim result == (1 <= episode <= @episodes.size and @episodes[episode - 1] is :free)

  @episodes.get(episode - 1) is some(:free)
}
