// The picture of the house and the site, with the dog in the middle of it.
import ../calendar
import ../game { Entry, Game }
import ../machines { Machine }
import ../mornings { gap_between_noises }
import ../noise { Distance, Noise }
import ../props
import ../room { Room }
import ../signs { signs_of }
import ../words
import ./backdrop { Fence, HouseAndGarden, SiteGround }
import ./dog_art { DogArt }
import ./machine_art { MachineArt }
import ./prop_art { PropArt }
import ./ripples { Halo, Ripples }

table dog_x(room: Room) -> Int {
  :living_room => 436
  :kitchen     => 806
}

// Where a noise stands for each distance: by his bed, across the room, in the other room or
// in the garden.
table spot_x(room: Room, distance: Distance) -> Int {
  :living_room | _ => [632, 716, 828, 946][distance]
  :kitchen     | _ => [620, 542, 434, 316][distance]
}

fn machine_x(machine: Machine) -> Int { 220 - 45 * machine.noise.distance }

fn origin_of(entry: Entry) -> (Int, Int) {
  match entry.source {
    :practice => (spot_x(entry.room, entry.noise.distance), 290)
    // This one is over the site, so it has to clear the machine's ripple.
    :accident(_) if entry.room == :kitchen and entry.noise.distance == 3 => (52, 108)
    :accident(_) => (spot_x(entry.room, entry.noise.distance), 170)
    :machine(machine) => (machine_x(machine) - 30, 230)
  }
}

// The plan is the noise that's set up to be made next.
pub view Scene(game: Game, plan: Noise) {
  machine = machines.working_on(game.day)

  <svg
    class="scene turns-{game.turns_left}"
    viewBox="0 0 1000 400"
    preserveAspectRatio="xMidYMax slice"
    role="img"
    aria-label="{game.dog.rescue.title} in his bed in the {game.room.title}, next door to the building site"
  >
    <rect class="sky" width="1000" height="400"/>
    <circle class="sun" r="22"/>
    <SiteGround floors={calendar.week_of(game.day) - 1}/>
    if machine is some(working) {
      <g
        class="machine"
        data-machine={working.name}
        transform="translate({machine_x(working)} 308)"
      >
        <MachineArt machine={working}/>
      </g>
    }
    <Fence/>
    <HouseAndGarden room={game.room}/>
    if not game.is_over() { <Stool room={game.room} plan={plan}/> }
    <g transform="translate({dog_x(game.room)} 372) scale(0.98)">
      <DogArt rescue={game.dog.rescue} signs={signs_of(game.dog)}/>
    </g>
    for i, entry in game.just_heard() key (game.diary.size, i) {
      <Burst entry={entry} delay={gap_between_noises * i}/>
    }
  </svg>
}

view Stool(room: Room, plan: Noise) {
  <g class="stool" style.transform="translate({spot_x(room, plan.distance)}px, 290px)">
    <ellipse cy="72" rx="32" ry="5" fill="#3a2a1a" opacity="0.14"/>
    <Halo noise={plan} radius={46.0}/>
    <path
      d="M-18 30-24 70M18 30 24 70M-21 52H21"
      stroke="#8d6a4a"
      stroke-width="5"
      stroke-linecap="round"
    />
    <rect x="-30" y="25" width="60" height="8" rx="4" fill="#a9805a"/>
    <PropArt prop={props.prop_for(plan.depth)}/>
  </g>
}

view Burst(entry: Entry, delay: Duration) {
  (x, y) = origin_of(entry)

  <g
    class="burst"
    class.pounding={entry.source == :machine(:pile_driver)}
    transform="translate({x} {y})"
  >
    <Ripples noise={entry.noise} reach={F64((x - dog_x(entry.room)).abs() + 140)} delay={delay}/>
    // A still ripple shows even with reduced motion. A practice has one on its stool already.
    match entry.source {
      :practice => {}
      :accident(_) => <Halo noise={entry.noise} radius={34.0}/>
      :machine(_) => <g transform="translate(30 24) scale(2)">
        <Halo noise={entry.noise} radius={44.0}/>
      </g>
    }
    <text
      class.passing={entry.source == :practice}
      style.animation-delay="{delay.ms()}ms"
      y={if entry.source is :accident(_) { 7 } else { -76 }}
    >
      {words.sound_of(entry.noise)}
    </text>
  </g>
}
