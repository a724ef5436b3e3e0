// The state of the game, and the clock that moves it.
import router
import storage
import ./cues { cues_since, noises_of }
import ./horse { Reins }
import ./input
import ./record { Entry, Record, count_orders_met, entries_of, record_of }
import ./ride { Ride }
import ./sound

// In seconds. A slow frame is ridden in several steps, and a stall is mostly skipped.
const longest_step = 0.02
const longest_frame = 0.25

const seconds_of_announcement = 4.5

pub type Phase = title | riding | paused | reading(Record)

pub var phase = Phase.title
pub var ride = Ride(day_in_address())

// Stet's notice of a failed save would stay over the gaits for the whole of the next ride.
live archive = storage.slot<Record?>("gazette", none, shows_notice: false)
pub live has_failed_to_keep = @archive.has_failed

// The record of the last ride that was finished on this device.
pub live kept_record = @archive.value

pub live entries = entries_of(@ride)
pub live orders_met = count_orders_met(@entries)

// The result at the last rock, while it's still news. It isn't when the next bill is ridden again.
live has_news =
  @ride.seconds_on_bill < seconds_of_announcement and @ride.ridden_again != some(@ride.decided)

pub live announcement: Entry? = if @has_news { @entries.last() } else { none }

// The day is kept in the address, so that a reload or a friend gets the same ride.
fn day_in_address() -> Int { max(1, router.query("day")?.to_int() else 1) }

pub fn start(day: Int) {
  @ride = Ride(day)
  sound.wake()
  router.replace("?day={day}")
  resume()
}

pub fn start_day_after(day: Int) { start(day.checked_add(1) else 1) }

pub fn ride_bill_again() {
  claim never uses Storage

  @ride.ride_again()
  resume()
}

pub fn read(record: Record) { @phase = :reading(record) }

pub fn pause() {
  if @phase == :riding { @phase = :paused }
}

// A key that was let go in a dialog or in another window was never reported, so this starts afresh.
pub fn resume() {
  input.let_go()
  @phase = :riding
  Window.focus("trail")
}

task pause_when_left {
  loop {
    await Window.wait_for(["blur", "visibilitychange"])
    pause()
  }
}

task keep_time {
  run while @phase is :title | :riding

  var last_frame = await Window.next_frame()
  loop {
    now = await Window.next_frame()
    seconds = min((now - last_frame) / 1000.0, longest_frame)
    last_frame = now
    if @phase == :title { parade(seconds) } else { play(seconds) }
  }
}

// The House rides by itself behind the title.
fn parade(seconds: F64) {
  claim never uses Storage

  if Window.matches_media("(prefers-reduced-motion: reduce)") { return }
  if @ride.is_over() { @ride = Ride(@ride.day) }
  ride_for(seconds, Reins {})
}

fn play(seconds: F64) {
  (before, was_over) = (noises_of(@ride), @ride.is_over())
  ride_for(seconds, input.reins(@ride))
  for cue in cues_since(before, @ride) { sound.play(cue) }
  record = record_of(@ride) else return

  // It's kept at once, since the page may be left while the last result is still showing.
  if not was_over { @archive.set(copy record) }
  if @announcement is none { read(record) }
}

fn ride_for(seconds: F64, reins: Reins) {
  steps = (seconds / longest_step).ceil()
  for _ in 0..steps.to_int_clamped() { @ride.advance(seconds / steps, reins) }
}
