// Only one tab at a time works on the survey. It holds a lock, which the browser takes back if the
// tab closes or crashes.
import browser
import storage
import ./store

// `still_anothers` means that she has asked to work here, and couldn't.
pub type Turn = unknown | ours | anothers | still_anothers

pub var turn = Turn.unknown

var is_on_page = true
var is_wanted = false

// This outlasts a reload, after which the old page may take a moment to let go of the lock.
live was_ours = storage.slot("was_working", false, area: :session, shows_notice: false)

pub fn is_ours() -> Bool { @turn == :ours }

pub fn ask_to_work_here() { @is_wanted = true }

// A browser may keep a page that's been left, ready for Back, and the lock mustn't stay with it.
task follow_page {
  window.on_pagehide(_ => @is_on_page = false)
  window.on_pageshow(_ => @is_on_page = true)
}

// It never queues for the lock, or it would get it whenever the working tab was reloaded.
task take_turn {
  run while @is_on_page

  on_exit(() => @turn = :unknown)
  await work_if_free()
  for _ in 0..if @was_ours.value { 10 } else { 0 } {
    await sleep(100ms)
    await work_if_free()
  }

  remember(false)
  @turn = :anothers
  loop {
    await until @is_wanted
    @is_wanted = false
    await work_if_free()
    @turn = :still_anothers
  }
}

// Returns only if another tab has the lock. Where there's no lock to be had, every tab works.
fn work_if_free() {
  if not Locks.are_offered() { await work() }
  await with_lock_if_free(() => await work()) catch BrowserError(_) { await work() }
}

fn with_lock_if_free(run: fn()) {
  _ = await navigator.locks.request("survey", LockOptions(if_available: true), lock => {
    if lock is not none { await run() }
  })
}

fn work() {
  store.read_again()
  remember(true)
  @turn = :ours
  await until false
}

fn remember(is_working: Bool) { @was_ours.set(is_working) }

// It's a port so that a test can do without them, as a page that's served by plain http has to.
pub port Locks {
  are_offered() -> Bool
}

pub data BrowserLocks {}

pub BrowserLocks is Locks {
  fn are_offered(self) -> Bool { navigator.supports("locks") }
}
