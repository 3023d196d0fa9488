// His dish, and what's left of the treat that he's offered.
import ../signs { Appetite }

const whole_bone: Literal = "M-13-4A6 6 0 1 0-21 0 6 6 0 1 0-13 4H13A6 6 0 1 0 21 0 6 6 0 1 0 13-4Z"
const half_bone: Literal = "M-13-4A6 6 0 1 0-21 0 6 6 0 1 0-13 4H3L0 1 4-1 1-4Z"

pub view TreatArt(appetite: Appetite) {
  <g
    transform={if appetite == :turns_away { "translate(8 0) rotate(16)" } else { "translate(0 0)" }}
  >
    <path d="M-30 0-34 16C-20 28 20 28 34 16L30 0Z" fill="#c8442f"/>
    <ellipse rx="30" ry="13" fill="#fffcf4" stroke="#c8442f" stroke-width="3"/>
    <g fill="#d9a15f" stroke="#8d5a34" stroke-width="1.5" stroke-linejoin="round">
      if appetite is :eager | :slow { <path d="M8 3h3v2h-3ZM15-3h2v2h-2ZM-4 6h2v1h-2Z"/> }
      if appetite != :eager {
        <path
          transform="translate(0 -4) rotate(-12)"
          d={if appetite == :slow { half_bone } else { whole_bone }}
        />
      }
    </g>
    if appetite == :eager {
      <path d="M0-16C-16-26-6-36 0-28 6-36 16-26 0-16Z" fill="#ea7f86"/>
    }
  </g>
}
