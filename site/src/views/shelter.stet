// The first screen, where the player chooses a dog.
import ../art/dog_art { DogArt }
import ../rescue { Rescue }
import ../saving { Refusal }
import ../signs { Signs }

table story(rescue: Rescue) -> Str {
  :biscuit => "Found behind a restaurant. He's used to traffic, but a clatter of pans sends him under the table."
  :pepper  => "Left in a house where doors were slammed. Small tinkling sounds hardly bother him."
  :moss    => "Spent a stormy summer chained outside. Kitchens are fine, but deep booms are the worst thing he knows."
}

table portrait(rescue: Rescue) -> Signs {
  :biscuit => Signs { ears: :loose, tail: :wagging, appetite: :eager, reaction: none }
  :pepper  => Signs { ears: :sideways, tail: :stiff, appetite: :eager, reaction: :watchful }
  :moss    => Signs { ears: :pricked, tail: :resting, appetite: :eager, reaction: none }
}

table explanation(refusal: Refusal) -> Str {
  :other_rules => "Your saved game was played under different rules, so it can't be opened."
  :unreadable  => "Your saved game can't be read."
}

pub view Shelter(refusal: Refusal?, on.adopt: Rescue) {
  <main class="shelter">
    <header>
      <h1 tabindex="-1" autofocus>"The Dog Next to Construction"</h1>
      <p>
        "You're bringing home a nervous rescue dog, and a notice has just gone up on the fence. "
        <strong>"In six weeks, the building site next door brings in its pile driver."</strong>
      </p>
      <p>
        "You have some pot lids, some drawers and a few recordings. Start small, and watch him closely."
      </p>
      if refusal is some(reason) {
        <p class="refusal" role="status">
          "{explanation(reason)} Taking a dog home will replace it."
        </p>
      }
    </header>
    <ul aria-label="Dogs at the shelter">
      for rescue in Rescue.all {
        <li class="sheet">
          <svg viewBox="-180 -240 380 260" aria-hidden="true">
            <DogArt rescue={rescue} signs={portrait(rescue)}/>
          </svg>
          <h2>{rescue.title}</h2>
          <p>{story(rescue)}</p>
          <button class="primary" on.click={on.adopt(rescue)}>"Take {rescue.title} home"</button>
        </li>
      }
    </ul>
  </main>
}
