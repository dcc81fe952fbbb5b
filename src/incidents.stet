// Sums up each spell of trouble as its entries are made, since they soon leave the history.
must not panic

import ./history { Entry, Event }
import ./signals { Image }

pub const capacity = 4

// Endings are saved by their positions, so add new ones at the end.
pub type Ending = open | healthy_on_main | healthy_on_spare | shut_down

// Each count stops at 255.
pub data Counts {
  requests: u8 = 0,
  resets: u8 = 0,
  cuts: u8 = 0,
  starts: u8 = 0,
  image_changes: u8 = 0,
}

pub data Incident {
  cause: Entry,
  counts: Counts = Counts {},
  ending: Ending = :open,
  // In seconds. It's only set at the end, so that saving the clock doesn't wear these bytes too.
  length: u32 = 0,
}

pub fn Incident.length_at(self, now: Int) -> Int {
  require 0 <= now

  if @ending is :open { now - @cause.at } else { @length }
}

const unused = Incident { cause: Entry { at: 0, event: :first_start } }

// The count and the time include incidents that are no longer kept.
pub data Incidents {
  slots: [Incident; capacity] = [unused; capacity],  // oldest first
  count: u16 = 0,                                    // which stops at 65,535
  finished_time: u32 = 0,
}

pub fn Incidents.size(self) -> Int {
  claim result == min(@count, 4)

  min(Int(@count), capacity)
}

pub fn Incidents.open(self) -> Incident? {
  claim match @slots[..@size()].last() {
    some(latest) if latest.ending is :open => result == latest
    else => result is none
  }

  if @count > 0 and @slots[@size() - 1].ending is :open { @slots[@size() - 1] } else { none }
}

// Whether these could have happened, one at a time, by this time on the board's clock. If so, no
// length is negative and their total fits in 32 bits.
pub fn Incidents.fit_before(self, now: Int) -> Bool {
  since = if @open() is some(latest) { latest.cause.at } else { @finished_time }

  // With a loop here, the compiler would test all this at each tick of the clock.
  @finished_time <= since <= now
    and (@count < 2 or @slots[0].ending is not :open)
    and (@count < 3 or @slots[1].ending is not :open)
    and (@count < 4 or @slots[2].ending is not :open)
}

pub fn Incidents.time_at(self, now: Int) -> Int {
  require 0 <= now, @fit_before(now)

  claim result == @finished_time + if @open() is some(last) { now - last.cause.at } else { 0 }

  latest = @open() else return @finished_time
  @finished_time + latest.length_at(now)
}

// Takes in an entry that the board has just made. `image` is the one that's now selected.
pub fn Incidents.record(edit self, entry: Entry, image: Image) {
  require @fit_before(entry.at)

  claim @follows(old self, entry, image)
  claim @fit_before(entry.at)

  // Whatever is dropped, no time is lost or counted twice, and neither is when the trouble began.
  claim @time_at(entry.at) == (old self).time_at(entry.at)
  claim if old @count > 0 { @slots[0].cause == (old @slots)[0].cause }

  if @open() is none {
    if not begins_incident(entry.event) { return }
    if @size() == capacity { @drop_shortest() }
    @count = @count.saturating_add(1)
    @slots[@size() - 1] = Incident { cause: entry }
  }

  edit latest = @slots[@size() - 1]
  latest.counts.add(entry.event)
  latest.ending = match entry.event {
    :recovered => if image is :main { :healthy_on_main } else { :healthy_on_spare }
    :shut_down => :shut_down
    else => return
  }

  latest.length = entry.at - latest.cause.at
  @finished_time += latest.length
}

pub fn Incidents.without_finished(self) -> Incidents {
  claim result.open() == @open() and result.finished_time == 0
  claim result.count == if @open() is none { 0 } else { 1 }

  var left = Incidents {}
  if @open() is some(latest) {
    left.slots[0] = latest
    left.count = 1
  }

  left
}

table begins_incident(event: Event) -> Bool {
  :asked or :reset or :cut or :chose_spare or :chose_main => true
  :powered_on or :power_restored                          => true
  :at_limit or :off_after_outage or :off_after_loss       => true
  :first_start or :restarted or :memory_lost              => false
  :booted or :recovered or :waited                        => false
  :shut_down or :resumed or :came_back                    => false
  :finished_shutdown                                      => false
}

// Frees the last slot. The first incident always stays, since it says when the trouble began.
fn Incidents.drop_shortest(edit self) {
  var shortest = 1
  for i in 2..capacity {
    if @slots[i].length < @slots[shortest].length { shortest = i }
  }

  for i in shortest..capacity - 1 { @slots[i] = @slots[i + 1] }
}

fn Counts.add(edit self, event: Event) {
  match event {
    :asked => @requests = @requests.saturating_add(1)
    :reset => @resets = @resets.saturating_add(1)
    :cut => @cuts = @cuts.saturating_add(1)
    :powered_on | :power_restored => @starts = @starts.saturating_add(1)
    :chose_spare | :chose_main => {
      @resets = @resets.saturating_add(1)
      @image_changes = @image_changes.saturating_add(1)
    }
    else => {}
  }
}

// Whether this is `earlier` with one more entry taken in, by the rules in NOTES.md.
pub spec fn Incidents.follows(self, earlier: Incidents, entry: Entry, image: Image) -> Bool {
  if earlier.open() is some(was) {
    last = earlier.size() - 1
    return @count == earlier.count
      and @finished_time == earlier.finished_time + time_ended_by(was, entry)
      and @slots[last].follows(was, entry, image)
      and every i in 0..last { @slots[i] == earlier.slots[i] }
  }

  is_press = entry.event is :asked | :reset | :cut | :chose_spare | :chose_main
    or entry.event is :powered_on | :power_restored
  if not (is_press or entry.event is :at_limit | :off_after_outage | :off_after_loss) {
    return self == earlier
  }

  @count == min(earlier.count + 1, 65_535)
    and @finished_time == earlier.finished_time
    and @slots[@size() - 1].follows(Incident { cause: entry }, entry, image)
    and every i in 0..@size() - 1 {
      @slots[i] == earlier.slots[if i < position_to_drop(earlier) { i } else { i + 1 }]
    }
}

spec fn time_ended_by(incident: Incident, entry: Entry) -> Int {
  if entry.event is :recovered | :shut_down { entry.at - incident.cause.at } else { 0 }
}

// The shortest but for the first, and the older on a tie. It's past the end if there's room.
spec fn position_to_drop(earlier: Incidents) -> Int {
  if earlier.count < 4 { return 4 }
  (a, b, c) = (earlier.slots[1].length, earlier.slots[2].length, earlier.slots[3].length)
  if a <= b and a <= c { 1 } else if b <= c { 2 } else { 3 }
}

spec fn Incident.follows(self, was: Incident, entry: Entry, image: Image) -> Bool {
  event = entry.event
  @cause == was.cause
    and @counts.requests == tally(was.counts.requests, event is :asked)
    and @counts.resets == tally(was.counts.resets, event is :reset | :chose_spare | :chose_main)
    and @counts.cuts == tally(was.counts.cuts, event is :cut)
    and @counts.starts == tally(was.counts.starts, event is :powered_on | :power_restored)
    and @counts.image_changes
      == tally(was.counts.image_changes, event is :chose_spare | :chose_main)
    and (@ending is :healthy_on_main) == (event is :recovered and image is :main)
    and (@ending is :healthy_on_spare) == (event is :recovered and image is :spare)
    and (@ending is :shut_down) == (event is :shut_down)
    and (@ending is :open or @length == entry.at - was.cause.at)
}

spec fn tally(count: Int, is_counted: Bool) -> Int {
  if is_counted { min(count + 1, 255) } else { count }
}
