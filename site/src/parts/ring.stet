// A circular belief, drawn as a ring that runs clockwise from the top. It only repeats the
// sentences beside it, so it's hidden from screen readers.
import math { tau }
import ../rules/chain { Circle }

// In hundredths of the drawing's width.
const radius = 36.0

pub view Ring(circle: Circle) {
  live count = F64(circle.links.size)

  <div class="ring" aria-hidden="true">
    <svg viewBox="-50 -50 100 100">
      <circle r={radius}/>
      for at, link in circle.links key at {
        degrees = (F64(at) + 0.5) / @count * 360.0
        <g transform="rotate({degrees}) translate(0 {-radius})">
          if link.is_level {
            <circle class="backing" r="5"/>
            <path class="level" transform="rotate({-degrees})" d="M-2.5 -1.3h5M-2.5 1.3h5"/>
          } else {
            <path class="arrow" d="M-3 -3.5 4 0-3 3.5z"/>
          }
        </g>
      }
    </svg>
    for at, link in circle.links key at {
      angle = F64(at) / @count * tau
      <span
        style.left="{(50.0 + radius * angle.sin()).round_to(1)}%"
        style.top="{(50.0 - radius * angle.cos()).round_to(1)}%"
      >
        {link.from.name}
      </span>
    }
  </div>
}
