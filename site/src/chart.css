.chart {
  display: flex;
  flex-direction: column;
  min-height: 0;
  margin: 0;
  padding: 0.4rem;
}

svg { display: block; width: 100%; min-height: 0 }
.waterline { fill: #14505e; stroke: #a39674; stroke-width: 0.4 }
.jetty { stroke: #c98d4e; stroke-width: 1.4 }
.track { fill: none; stroke: rgb(255 255 255 / 0.55); stroke-width: 0.3 }
circle { fill: var(--gold) }
.boat { fill: #fff }
.ghost-boat { fill: rgb(205 235 255 / 0.25); stroke: rgb(220 242 255 / 0.7); stroke-width: 0.3 }

figcaption { margin: 0; color: var(--faint); font-size: clamp(0.62rem, 2vmin, 0.8rem); text-align: center; white-space: nowrap }
