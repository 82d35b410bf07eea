// Why a kept answer is never out of date.
part of answers

// A window's answer depends only on its own readings and the setup.
pub proof fn same_inputs_give_same_answer(
  one: State,
  other: State,
  at: Time,
  ones: [Link],
  others: [Link],
) {
  spec window = one.tuning.grid().window_of(at)

  require one.agrees_on(other, window)
  require is_answer(ones, one, window), is_answer(others, other, window)

  claim ones == others

  same_setup_has_same_pairs(one, other)

  // A pair's fit comes from the settings and its two zones' samples.
  prove every i, pair in one.saved_pairs() { ones[i] == others[i] } by {
    same_inputs_give_same_samples(one, other, pair.first, window)
    same_inputs_give_same_samples(one, other, pair.second, window)
  }
}

// Whatever is saved between two requests, they only share a key if they should get one answer.
pub proof fn same_key_means_same_answer(
  earlier: State,
  later: State,
  first_time: Time,
  second_time: Time,
  kept: [Link],
  fresh: [Link],
) {
  spec first = earlier.tuning.grid().window_of(first_time)
  spec second = later.tuning.grid().window_of(second_time)

  require earlier.follows_the_rules(), later.follows(earlier)
  require is_answer(kept, earlier, first), is_answer(fresh, later, second)

  claim if question_for(earlier, first) == question_for(later, second) { kept == fresh }

  same_revision_means_same_inputs(earlier, later, second_time)
  if question_for(earlier, first) == question_for(later, second) {
    same_inputs_give_same_answer(later, earlier, second_time, fresh, kept)
  }
}

// Changing `min_gain` leaves the links alone, so `more_gain_adds_no_source` applies to it.
pub proof fn gain_changes_no_link(one: State, other: State, window: Window, pair: Pair) {
  require one.has_same_sensor_data(other)
  require one.tuning == Tuning { ..other.tuning, min_gain: one.tuning.min_gain }

  claim if link_for(one, window, pair) is some(ones)
      and link_for(other, window, pair) is some(others) {
    ones == others
  }

  same_inputs_give_same_samples(one, other, pair.first, window)
  same_inputs_give_same_samples(one, other, pair.second, window)
}

// A lead is never clear if the readings could about as well show the other zone leading, as they do
// when they repeat. `echo` is any lag the other way.
pub proof fn a_clear_lead_beats_every_echo(state: State, window: Window, pair: Pair, echo: Int) {
  spec tuning = state.tuning

  require -tuning.max_lag_steps <= echo <= tuning.max_lag_steps

  claim if link_for(state, window, pair) is some(link)
      and link.is_clear(tuning.thresholds())
      and link.fit is some(fit)
      and fit.lag is some(lag)
      and ((lag > 0 and echo < 0) or (lag < 0 and echo > 0))
      and samples_of(state, pair.first, window) is some(first)
      and samples_of(state, pair.second, window) is some(second)
      and tuning.search().correlation_at(first, second, 0) is some(at_zero)
      and tuning.search().correlation_at(first, second, echo) is some(other_way) {
    (fit.correlation.units - other_way.units) * 1_000_000
      >= tuning.min_gain.units * (1_000_000 - at_zero.units)
  }
}

// A pair's lag and correlations stay as they were, unless the offset is in one of its zones.
pub proof fn an_offset_changes_no_other_pair(
  before: State,
  after: State,
  zone: Text,
  sensor: Text,
  offset: Offset,
  window: Window,
  pair: Pair,
) {
  require after.has_set_offset(zone, sensor, offset, before)
  require pair.first != zone, pair.second != zone

  claim if link_for(before, window, pair) is some(earlier)
      and link_for(after, window, pair) is some(later) {
    earlier == later
  }

  same_inputs_give_same_samples(before, after, pair.first, window)
  same_inputs_give_same_samples(before, after, pair.second, window)
}

// Nothing that an ignored sensor posts, and no offset that it has, changes a pair's lag or
// correlations. A window's likely sources come from just those and the settings.
pub proof fn an_ignored_sensor_changes_no_link(
  one: State,
  other: State,
  window: Window,
  pair: Pair,
) {
  require one.differs_only_in_ignored_sensors(other)

  claim if link_for(one, window, pair) is some(ones)
      and link_for(other, window, pair) is some(others) {
    ones == others
  }

  same_inputs_give_same_samples(one, other, pair.first, window)
  same_inputs_give_same_samples(one, other, pair.second, window)
}

// The cache keeps keys and answers as JSON, which loses nothing of either.
pub proof fn reads_back(question: Question, links: List<Link>) {
  claim json.try_decode<Question>(json.encode(question)) == question
  claim json.try_decode<List<Link>>(json.encode(links)) == links
}
