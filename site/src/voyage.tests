fn visit(edit voyage: Voyage, position: Vector) -> News? {
  voyage.advance(Hull { position, velocity: Vector(3.0, 4.0) }, [], 2.0)
}

test "things can be fetched in any order, once each, and only then does the jetty count" {
  var voyage = Voyage(Vector {})
  expect visit(edit voyage, bay.jetty_end) is none
  expect visit(edit voyage, Thing.duck.start) == :fetched(:duck)
  expect visit(edit voyage, Thing.duck.start) is none
  expect voyage.goal() == Thing.hat.start and voyage.is_aboard(:duck) and not voyage.is_aboard(:hat)
  expect visit(edit voyage, Thing.hat.start + Vector(0.0, 1.6)) is none
  expect visit(edit voyage, Thing.hat.start + Vector(0.0, 1.4)) == :fetched(:hat)
  expect visit(edit voyage, Thing.bottle.start) == :fetched(:bottle)
  expect voyage.goal() == bay.jetty_end
  expect visit(edit voyage, bay.jetty_end) == :home
  expect visit(edit voyage, bay.jetty_end) is none
  expect voyage.seconds == 14.0 and voyage.meters == 70.0
}

test "the track keeps only its latest points" {
  var voyage = Voyage(Vector {})
  for i in 1..=700 { _ = visit(edit voyage, Vector(F64(i), 0.0)) }
  expect voyage.track.size == 600 and voyage.track[0].x == 101.0
}

fn with_everything_aboard() -> Voyage {
  var voyage = Voyage(Vector {})
  for thing in Thing.all { _ = visit(edit voyage, thing.start) }
  voyage
}

test "a boat that follows the shore until its bow meets the side of the jetty is home" {
  var voyage = with_everything_aboard()
  hull = Hull { position: Vector(-19.0, 3.2), heading: -1.57 }
  expect voyage.advance(hull, [], 0.05) == :home
}

// In centimeters from its end toward the shore.
type AlongJetty = Int where 0 <= it <= 600
type Degrees = Int where -180 <= it <= 180

test "a boat is home wherever it touches the jetty, and isn't while it's 3 m off" (
  along: AlongJetty,
  degrees: Degrees,
) {
  (side, gap) = (each(1.0, -1.0), each(0.0, 3.0))
  heading = F64(degrees).to_radians()

  // The hull is everything within a meter of a keel that runs 1.5 m each way.
  off = bay.jetty_width / 2.0 + gap + 1.0 + 1.5 * heading.sin().abs()
  hull = Hull { position: bay.jetty_end + Vector(-F64(along) / 100.0, side * off), heading }
  var voyage = with_everything_aboard()
  expect (voyage.advance(hull, [], 0.05) == :home) == (gap == 0.0)
}
