// A small chart of the whole bay, with the boat's track, its ghost and what's still adrift.
import ./bay
import ./play
import ./vector { Vector }
import ./wording { speed_text }

fn points_text(points: [Vector]) -> Text {
  points.map(point => "{point.x.to_fixed(1)},{point.y.to_fixed(1)}").join(" ")
}

pub view Chart() {
  live waterline = points_text(bay.contour(0.0))
  live track = points_text(play.scene.voyage.track)
  live hull = play.scene.boat.hull

  <figure class="glass chart">
    <svg viewBox="-24 -23 48 46" role="img" aria-label="A chart of the bay">
      <polygon class="waterline" points={@waterline}/>
      <line class="jetty" x1="-22" y1={bay.jetty_end.y} x2={bay.jetty_end.x} y2={bay.jetty_end.y}/>
      <polyline class="track" points={@track}/>
      for one in play.scene.voyage.adrift {
        <circle cx={one.position.x.round_to(1)} cy={one.position.y.round_to(1)} r="0.9"/>
      }
      if play.ghost is some(ghost) {
        <Dinghy class="ghost-boat" position={ghost.position} heading={ghost.heading}/>
      }
      <Dinghy class="boat" position={@hull.position} heading={@hull.heading}/>
    </svg>
    <figcaption>{speed_text(@hull.headway())}</figcaption>
  </figure>
}

view Dinghy(position: Vector, heading: F64, ...path) {
  <path
    ...
    d="M2.6 0Q1 1.5 -2 1V-1Q1 -1.5 2.6 0"
    transform="translate({position.x.to_fixed(2)} {position.y.to_fixed(2)}) rotate({heading.to_degrees().to_fixed(0)})"
  />
}
