// Something to do while there's no wind: fetch three things that are adrift, and then go home.
import ./bay
import ./flow { Vortex, velocity_at }
import ./hull { Hull }
import ./vector { Vector }

// How far from the keel the sailor can reach, in meters.
const reach = 1.5

// The track has a point for every half meter, and only the latest are kept.
const track_step = 0.5
const longest_track = 600

pub table Thing | label: Str        | start: Vector      | remark: Str {
  hat           | "your hat"        | Vector(7.5, -1.5)  | "Your hat is back on, and dripping."
  bottle        | "the bottle"      | Vector(12.0, 8.0)  | "The note in the bottle says, “No wind here either.”"
  duck          | "the rubber duck" | Vector(-1.5, 10.5) | "The duck was becalmed too."
}

pub data Flotsam { key thing: Thing, position: Vector }

pub type Voyage {
  pub readonly adrift: List<Flotsam>,
  pub readonly track: List<Vector>,
  // These stop once the boat is home. Unlike the race's clock, the seconds don't wait for a stroke,
  // since things bob by them.
  pub readonly seconds: F64 = 0.0,
  pub readonly meters: F64 = 0.0,
  pub readonly is_home: Bool = false,
}
  claim if @is_home { @adrift.is_empty() }
  claim every later in 0..@adrift.size {
    every earlier in 0..later { @adrift[earlier].thing != @adrift[later].thing }
  }

pub fn Voyage.new(start: Vector) -> Voyage {
  claim every thing: Thing { not result.is_aboard(thing) }

  Voyage {
    adrift: Thing.all.map(thing => Flotsam { thing, position: thing.start }),
    track: [start],
  }
}

pub fn Voyage.is_aboard(self, thing: Thing) -> Bool { not @adrift.any(one => one.thing == thing) }

pub fn Voyage.goal(self) -> Vector { @adrift.first()?.position else bay.jetty_end }

pub type News = fetched(Thing) | home

pub fn Voyage.advance(edit self, hull: Hull, currents: [Vortex], seconds: F64) -> News? {
  // A thing comes aboard only as the news says so, and stays aboard. Home is announced just once.
  claim every thing: Thing {
    @is_aboard(thing) == (old @is_aboard(thing) or result == :fetched(thing))
  }

  claim if result is some(:fetched(thing)) { not old @is_aboard(thing) }
  claim if result == :home { @is_home and not old @is_home } else { @is_home == old @is_home }

  // Nothing within reach is passed by, and a boat with everything aboard is home at the jetty.
  claim if result is none {
    every one in @adrift { not is_within_reach(hull, one.position) }
  }

  claim (result == :home) == (old @adrift.is_empty() and not old @is_home and is_at_jetty(hull))

  @extend_track(hull.position)
  if @is_home { return none }
  @seconds += seconds
  @meters += hull.velocity.length() * seconds
  for edit one in @adrift {
    one.position += (velocity_at(one.position, currents) + bay.way_clear(one.position, 2.0))
      * seconds
  }

  if @adrift.find_where(one => is_within_reach(hull, one.position)) is some(index) {
    return :fetched(@adrift.remove(index).thing)
  }

  @is_home = @adrift.is_empty() and is_at_jetty(hull)
  if @is_home { :home } else { none }
}

fn is_within_reach(hull: Hull, point: Vector) -> Bool { distance(hull, point) < reach }

fn is_at_jetty(hull: Hull) -> Bool {
  distance(hull, bay.nearest_on_jetty(hull.position)) < reach + bay.jetty_width
}

fn distance(hull: Hull, point: Vector) -> F64 { point.distance_to(hull.nearest_on_keel(point)) }

fn Voyage.extend_track(edit self, position: Vector) {
  if @track.last() is some(last) and last.distance_to(position) < track_step { return }
  @track.push(position)
  if @track.size > longest_track { _ = @track.remove(0) }
}
