// The dog in his bed, drawn around the middle of the floor beneath it. His pose comes from the
// classes, and dog_art.css moves the parts.
import ../reaction { Reaction }
import ../rescue { Rescue }
import ../signs { Signs }

// It curls down around his rump and forward under his belly.
const tucked_tail = "M100-80C132-68 138-24 106-11 90-5 66-5 48-9 36-12 26-22 22-34 44-28 72-28 90-32 108-37 110-54 96-66"

pub view DogArt(rescue: Rescue, signs: Signs) {
  pose = signs.reaction?.name else "waiting"

  <g class="dog coat-{rescue.name} pose-{pose} ears-{signs.ears.name} tail-{signs.tail.name}">
    <ellipse class="shadow" cy="2" rx="150" ry="11"/>
    <path class="bed-back" d="M-138-16C-146-66-100-72 0-72S146-66 138-16Z"/>
    <ellipse class="cushion" cy="-24" rx="126" ry="24"/>
    <path class="bed" d="M-140-32C-110-8 110-8 140-32 150-6 130 4 0 4S-150-6-140-32Z"/>
    <g class="shiver">
      <Body/>
      <g class="head"><Head reaction={signs.reaction}/></g>
    </g>
    if signs.reaction == :asleep { <Snores/> }
  </g>
}

view Body() {
  <g class="tail">
    <g class="swing">
      <path class="dark" d="M-12 4C4-16 6-44-4-76 26-60 34-16 10 12Z"/>
      <path class="pale" d="M-4-76C7-70 14-61 18-50L11-54 9-46 2-52Q0-64-4-76Z"/>
    </g>
  </g>
  <g class="breath">
    <path
      class="fur outlined"
      d="M-60-24C-76-80-40-104 6-98 50-112 112-98 114-52 114-30 100-22 80-22Z"
    />
    <path class="dark patch" d="M-2-98C20-104 44-106 66-102 62-76 40-66 22-72 8-76 0-86-2-98Z"/>
    <path class="crease" d="M72-76C44-76 34-50 46-34"/>
  </g>
  <g class="chest">
    <path class="fur" d="M-94-26C-104-70-92-130-52-132-10-130 0-70-6-24Z"/>
    <path class="pale" d="M-76-100H-28C-24-70-38-44-52-34-66-44-80-70-76-100Z"/>
  </g>
  <rect class="fur outlined" x="22" y="-38" width="64" height="19" rx="9.5"/>
  <g class="tucked-tail">
    <path class="dark" d={tucked_tail}/>
    <path class="pale" d="M22-34C30-32 38-30 46-30L41-24 48-19 42-14 48-9C36-12 26-22 22-34Z"/>
    <path class="line" d={tucked_tail}/>
  </g>
  for x in [-80, -28] {
    <g transform="translate({x} -22)">
      <path class="pale outlined" d="M-19 4C-22-20 20-20 19 4 18 14-18 14-19 4Z"/>
      <path class="crease" d="M-6 3v8M6 3v8"/>
    </g>
  }
}

view Head(reaction: Reaction?) {
  <path class="collar" d="M-34 34Q0 60 34 34"/>
  <circle class="tag" cy="57" r="6.5"/>
  <Ear/>
  <g transform="scale(-1 1)"><Ear/></g>
  <path
    class="fur outlined"
    d="M0-48C30-48 46-30 48-6 52 22 30 44 0 44S-52 22-48-6C-46-30-30-48 0-48Z"
  />
  <ellipse class="dark eye-patch" cx="22" cy="-11" rx="17" ry="20"/>
  <path class="pale" d="M-4-46H4C5-20 8-6 20 6 36 22 24 45 0 45S-36 22-20 6C-8-6-5-20-4-46Z"/>
  <Eye side={-1} reaction={reaction}/>
  <Eye side={1} reaction={reaction}/>
  <Mouth reaction={reaction}/>
  <path class="ink" d="M-11 9C-11 2 11 2 11 9 11 15 4 19 0 19S-11 15-11 9Z"/>
  <ellipse class="glint" cx="-3" cy="7.5" rx="3.5" ry="1.5"/>
  if reaction == :warning {
    <path class="tongue lick" d="M-1 28C-4 12 12 10 12 22 12 29 4 31-1 28Z"/>
  }
}

view Ear() {
  <g class="ear">
    <path class="dark" d="M-16 10C-24-20-12-50 2-60 18-46 26-16 15 12Z"/>
    <path class="inner-ear" d="M-7 2C-11-16-6-34 2-44 10-32 13-14 7 4Z"/>
  </g>
}

// The side is -1 for the eye on the left, and 1 for the other.
view Eye(side: Int, reaction: Reaction?) {
  <g transform="translate({21 * side} -10)">
    match reaction {
      some(:asleep) => <path class="line" d="M-8 1Q0 8 8 1"/>
      some(:warning) | some(:panic) => {
        <ellipse class="eye-white" rx="9.5" ry="9"/>
        <circle class="ink pupil" r="6"/>
        <circle class="glint pupil" cx="-2" cy="-2" r="1.7"/>
      }
      else => {
        <g class="blink">
          <ellipse class="ink" rx="6.5" ry="7.5"/>
          <circle class="glint" cx="-2" cy="-2.8" r="2.2"/>
        </g>
      }
    }
    <g transform="scale({side} 1)"><path class="line brow" d="M-6-15Q0-18 6-15"/></g>
  </g>
}

view Mouth(reaction: Reaction?) {
  match reaction {
    some(:curious) => {
      <path class="ink" d="M-16 26Q0 30 16 26C13 42-13 42-16 26Z"/>
      <path class="tongue" d="M-8 32Q0 29 8 32C11 53-11 53-8 32Z"/>
      <path class="line" d="M0 18v6M-20 22Q-10 32 0 24 10 32 20 22"/>
    }
    some(:watchful) => <path class="line" d="M0 18v9M-11 28H11"/>
    some(:warning) | some(:panic) => <path class="line" d="M0 18v8M-16 33Q0 20 16 33"/>
    else => <path class="line" d="M0 18v6M-15 25Q-7 32 0 24 7 32 15 25"/>
  }
}

view Snores() {
  for i in 0..3 {
    <g transform="translate({8 + 22 * i} {-126 - 20 * i}) scale(1.{3 * i})">
      <path class="snore" style.animation-delay="{400 * i}ms" d="M-5-5H5L-5 5H5"/>
    </g>
  }
}
