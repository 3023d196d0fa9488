// The diary's map. Each ripple stands for one depth and suddenness, and each of its four rings for
// a distance, with the furthest outermost.
import ../art/ripple_shape { ripple_color }
import ../chart { Mark }
import ../game { Entry, Game }
import ../machines { Machine }
import ../noise { Distance, Noise, likeness }
import ../props
import ../words

const cell = 58
const left_margin = 64
const top_margin = 18
const ring_width = 6.4

table legend(mark: Mark) -> Str {
  :sleeps  => "Sleeps through"
  :copes   => "Copes"
  :upset   => "Upset"
  :unknown => "Not known"
}

fn center_x(noise: Noise) -> Int { left_margin + cell * noise.suddenness + cell / 2 }

fn center_y(noise: Noise) -> Int { top_margin + cell * noise.depth + cell / 2 }

fn outer_radius(distance: Distance) -> F64 { ring_width * F64(distance + 1) + 0.6 }

pub view SleepMap(game: Game, plan: Noise?, on.arrange: Noise) {
  sleeps = chart.count_marked(game, :sleeps)

  <section class="map sheet" aria-label="The diary's map">
    <header>
      <h2>"What he can sleep through"</h2>
      <p class="tally"><strong>"{sleeps}"</strong>" of 144"</p>
    </header>
    <svg
      viewBox="0 0 414 368"
      role="img"
      aria-label="A map of noises, with {sleeps} marked as ones he sleeps through"
    >
      <Axes/>
      if game.fresh_entry() is some(entry) { <Spread key={game.diary.size} entry={entry}/> }
      for depth in 0..=5 {
        for suddenness in 0..=5 {
          noise = Noise(depth, suddenness, plan?.distance else 0)
          <Ripple
            game={game}
            noise={noise}
            is_planned={noise == plan}
            on.pick={if plan is not none { on.arrange(noise) }}
          />
        }
      }
      for machine in Machine.all { <Pin machine={machine}/> }
    </svg>
    <ul class="legend">
      for mark in [Mark.sleeps, Mark.copes, Mark.upset, Mark.unknown] {
        <li><i class="mark-{mark.name}"></i>{legend(mark)}</li>
      }
    </ul>
    <p class="key">
      "The outer ring is far off, and the middle is beside him. Numbers are the machines, and thin rings are noises that you can't make."
    </p>
  </section>
}

view Axes() {
  for step in 0..=5 {
    corner = Noise(step, step, 0)
    <text class="across" x={center_x(corner)} y="11">{words.suddenness(step)}</text>
    <text class="down" x={left_margin - 5} y={center_y(corner) + 4} fill={ripple_color(step)}>
      {words.depth(step)}
    </text>
  }
}

// A wash over the ripples that his last lesson reached, strongest where it carried over most.
view Spread(entry: Entry) {
  if entry.reaction == :warning { return }
  for depth in 0..=5 {
    for suddenness in 0..=5 {
      noise = Noise { ..entry.noise, depth, suddenness }
      share = likeness(entry.noise, noise)
      if share == 0 { continue }
      <rect
        class={if entry.reaction == :panic { "wash fear" } else { "wash comfort" }}
        x={center_x(noise) - cell / 2}
        y={center_y(noise) - cell / 2}
        width={cell}
        height={cell}
        rx="12"
        fill-opacity="{9 * share}%"
        style.animation-delay="{140 * (4 - share)}ms"
      />
    }
  }
}

// Clicking one is a shortcut for the planner's buttons, which the keyboard can reach.
view Ripple(game: Game, noise: Noise, is_planned: Bool, on.pick) {
  <g
    class="ripple"
    role="presentation"
    class.beyond={not props.can_be_made(noise)}
    data-noise="{noise.depth}-{noise.suddenness}"
    transform="translate({center_x(noise)} {center_y(noise)})"
    on.click={on.pick()}
  >
    <title>
      {
        if props.can_be_made(noise) {
          words.practice(noise)
        } else {
          "Nothing in the house can make this noise"
        }
      }
    </title>
    for distance in reverse 0..=3 {
      <circle
        class="ring mark-{chart.mark(game, Noise { ..noise, distance }).name}"
        r={outer_radius(distance)}
      />
    }
    <g class="cursor" class.planned={is_planned}>
      <rect x="-28.5" y="-28.5" width="57" height="57" rx="12"/>
      <circle class="band" r={outer_radius(noise.distance) - ring_width / 2.0}/>
      <circle class="dashes" r={outer_radius(noise.distance) - ring_width / 2.0}/>
    </g>
  </g>
}

// A machine's number, pinned to its ring.
view Pin(machine: Machine) {
  noise = machine.noise
  reach = (outer_radius(noise.distance) - ring_width / 2.0) / 2.0.sqrt()

  <g
    class="pin"
    data-machine={machine.name}
    transform="translate({center_x(noise)} {center_y(noise)})"
  >
    <path d="M20-20L{reach} {-reach}"/>
    <circle cx={reach} cy={-reach} r="2.6"/>
    <rect x="14" y="-29" width="15" height="15" rx="4"/>
    <text x="21.5" y="-17.5">"{machine.number()}"</text>
  </g>
}
