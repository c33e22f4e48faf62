// Made-up voyages, which the tests of the race share.
import json
import ../logbook { Logbook }
import ../passage { Passage }
import ../pose { Pose }
import ../vector { Vector }
import ../voyage { News }

// A voyage with its fetches, and then home, at these milliseconds. It heads east at 1 m a second.
pub fn logged(times: [Int]) -> Logbook {
  var logbook = Logbook(Pose {})
  news: [News] = [:fetched(:duck), :fetched(:hat), :fetched(:bottle), :home]
  for i, time in times {
    pose = Pose { position: Vector(F64(time) / 1000.0, 0.0), boom: 0.5 }
    logbook.enter(pose, news[i], 1000 * time - logbook.clock)
  }

  logbook
}

pub fn sailed(times: [Int]) -> Passage {
  Passage.of(logged(times)) else panic("that voyage doesn't count")
}

// That voyage as the text that's kept in storage.
pub fn saved(times: [Int]) -> Text { json.encode(sailed(times)) }

// The best that most of the page's tests race: 1:15.1, with a ghost that goes due east.
pub fn usual_best() -> Text { saved([9700, 26_300, 51_500, 75_100]) }
