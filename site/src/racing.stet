// The page's race, whose best is kept in the browser for every tab and the next visit.
import json
import storage
import ./logbook { Logbook }
import ./passage { Passage }
import ./race { Race, Verdict }

const best_key = "best-voyage"

pub var race = Race()
pub var verdict: Verdict? = none

live other_tabs = storage.watch(best_key, on.outside_change: catch_up())

task load { catch_up() }

fn catch_up() { @race.catch_up(stored_best()) }

fn stored_best() -> Passage? { json.try_decode<Passage>(try Storage.get(:local, best_key)) }

// A tab that was frozen hasn't heard of the others' voyages, so storage is read at each end of one.
pub fn set_off() {
  catch_up()
  @race.set_off()
}

pub fn finish(logbook: Logbook) {
  // Storage is read afresh, and is written only if this voyage beat what was there.
  claim before Race.finish(_, _) { stored_best returned _ and Race.catch_up called }
  claim before Storage.set(_, _, _) { Race.finish returned :new_best }

  catch_up()
  @verdict = @race.finish(logbook)
  if @verdict == :new_best and @race.best is some(best) {
    if Storage.set(:local, best_key, json.encode(best)) { @race.note_saved() }
  }
}

pub fn line_up() {
  catch_up()
  @race.line_up()
}

pub fn forget() {
  // Removing a key needs no room, and a browser that refuses storage has none to remove.
  _ = Storage.set(:local, best_key, none)
  @race.forget()
}
