// The picture of the house and the site, with the dog in the middle of it. Places are in its own
// units, 1000 across and 400 down.
import ../calendar
import ../game { Entry, Game }
import ../machines { Machine }
import ../noise { Distance, Noise }
import ../pacing { gap_between_noises }
import ../props
import ../room { Room }
import ../signs { signs_of }
import ../words
import ./backdrop { Fence, HouseAndGarden, SiteGround }
import ./dog_art { DogArt }
import ./machine_art { MachineArt }
import ./prop_art { PropArt }
import ./ripples { Halo, Ripples }

// His bed, the stool's prop and the machines are each drawn around a point at this height.
const dog_y = 372
const stool_y = 290
const machine_y = 308

// A machine's still ripple goes around its middle.
const machine_middle_y = 254

// An accident has no prop, so it's drawn in the air, above where the stool would stand.
const accident_y = 170

// Spreading ripples go this far past the middle of his bed, so that they wash over all of him.
const reach_past_dog = 140

table dog_x(room: Room) -> Int {
  :living_room => 436
  :kitchen     => 806
}

// Where a noise stands for each distance: by his bed, across the room, in the other room or
// in the garden. They run to the right from the living room, and to the left from the kitchen.
table spot_x(room: Room, distance: Distance) -> Int {
  :living_room | 0 => 632
  :living_room | 1 => 716
  :living_room | 2 => 828
  :living_room | 3 => 946
  :kitchen     | 0 => 620
  :kitchen     | 1 => 542
  :kitchen     | 2 => 434
  :kitchen     | 3 => 316
}

// A machine stands further left, away from the house, for each step of its distance.
fn machine_x(machine: Machine) -> Int { 220 - 45 * machine.noise.distance }

// Its noise starts left of its middle and a little above, on the side where a digger has its arm.
fn working_end(machine: Machine) -> (Int, Int) { (machine_x(machine) - 30, machine_middle_y - 24) }

// From the kitchen, far off is toward the site. An accident there is drawn in the sky, above and to
// the left of the machine, so that both of a morning's still ripples can be seen.
const over_the_site = (52, 108)

fn origin_of(entry: Entry) -> (Int, Int) {
  match entry.source {
    :practice => (spot_x(entry.room, entry.noise.distance), stool_y)
    :accident(_) if entry.room == :kitchen and entry.noise.distance == 3 => over_the_site
    :accident(_) => (spot_x(entry.room, entry.noise.distance), accident_y)
    :machine(machine) => working_end(machine)
  }
}

// The plan is the noise that's set up to be made next.
pub view Scene(game: Game, plan: Noise) {
  machine = machines.working_on(game.day)

  <svg
    class="scene turns-{game.turns_left}"
    viewBox="0 0 1000 400"
    preserveAspectRatio="xMidYMax slice"
    role="img"
    aria-label="{game.dog.rescue.title} in his bed in the {game.room.title}, next door to the building site"
  >
    <rect class="sky" width="1000" height="400"/>
    <circle class="sun" r="22"/>
    <SiteGround floors={calendar.week_of(game.day) - 1}/>
    if machine is some(working) {
      <g
        class="machine"
        data-machine={working.name}
        transform="translate({machine_x(working)} {machine_y})"
      >
        <MachineArt machine={working}/>
      </g>
    }
    <Fence/>
    <HouseAndGarden room={game.room}/>
    if not game.is_over() { <Stool room={game.room} plan={plan}/> }
    <g transform="translate({dog_x(game.room)} {dog_y}) scale(0.98)">
      <DogArt rescue={game.dog.rescue} signs={signs_of(game.dog)}/>
    </g>
    for i, entry in game.just_heard() key (game.diary.size, i) {
      <Burst entry={entry} delay={gap_between_noises * i}/>
    }
  </svg>
}

view Stool(room: Room, plan: Noise) {
  <g class="stool" style.transform="translate({spot_x(room, plan.distance)}px, {stool_y}px)">
    <ellipse cy="72" rx="32" ry="5" fill="#3a2a1a" opacity="0.14"/>
    <Halo noise={plan} radius={46.0}/>
    <path
      d="M-18 30-24 70M18 30 24 70M-21 52H21"
      stroke="#8d6a4a"
      stroke-width="5"
      stroke-linecap="round"
    />
    <rect x="-30" y="25" width="60" height="8" rx="4" fill="#a9805a"/>
    <PropArt prop={props.prop_for(plan.depth)}/>
  </g>
}

view Burst(entry: Entry, delay: Duration) {
  (x, y) = origin_of(entry)
  reach = (x - dog_x(entry.room)).abs() + reach_past_dog

  <g
    class="burst"
    class.pounding={entry.source == :machine(:pile_driver)}
    transform="translate({x} {y})"
  >
    <Ripples noise={entry.noise} reach={F64(reach)} delay={delay}/>
    // A still ripple shows even with reduced motion. A practice has one on its stool already.
    match entry.source {
      :practice => {}
      :accident(_) => <Halo noise={entry.noise} radius={34.0}/>
      :machine(machine) => <MachineHalo machine={machine} noise={entry.noise}/>
    }
    // An accident's word is inside its still ripple. The others are above what made them.
    <text
      class.passing={entry.source == :practice}
      style.animation-delay="{delay.ms()}ms"
      y={if entry.source is :accident(_) { 7 } else { -76 }}
    >
      {words.sound_of(entry.noise)}
    </text>
  </g>
}

// A burst is drawn around the machine's working end, but this goes around its middle. It's doubled,
// lines and all, so that the whole machine is inside it.
view MachineHalo(machine: Machine, noise: Noise) {
  (x, y) = working_end(machine)

  <g transform="translate({machine_x(machine) - x} {machine_middle_y - y}) scale(2)">
    <Halo noise={noise} radius={44.0}/>
  </g>
}
