// How to play, with a picture of each of his reactions.
import widgets/dialog
import ../art/dog_art { DogArt }
import ../reaction { Reaction }
import ../rescue { Rescue }
import ../signs
import ./verdict { Verdict }

table meaning(reaction: Reaction) -> Str {
  :asleep   => "Too easy to teach him much."
  :curious  => "He learns a lot, at little cost."
  :watchful => "He learns most, but it tires him."
  :warning  => "He learns nothing. Let him settle."
  :panic    => "Fear spreads to noises like it."
}

pub view Guide(rescue: Rescue, on.close) {
  <dialog.Dialog class="guide" aria-label="How to read him" on.close={on.close()}>
    <h2 tabindex="-1" autofocus>"How to read him"</h2>
    <ul class="poses">
      for reaction in Reaction.all {
        <li>
          <svg viewBox="-160 -240 360 255" aria-hidden="true">
            <DogArt rescue={rescue} signs={signs.typical(reaction)}/>
          </svg>
          <Verdict reaction={reaction}/>
          <p>{meaning(reaction)}</p>
        </li>
      }
    </ul>
    <div class="notes">
      <Note title="Three signs">
        "His ears show what he thinks of the noise. His appetite shows the stress he's carrying, which makes every noise seem worse. His tail shows the two together."
      </Note>
      <Note title="He always warns you">
        "Practice is never too much unless you push on while his tail is tucked. Accidents and machines give no such notice."
      </Note>
      <Note title="Like teaches like">
        "What he learns spreads up to three steps in depth, suddenness and distance, for comfort and fear alike. No speaker can bang like a pile driver, so close in on it from both sides."
      </Note>
      <Note title="Further off is never worse">
        "He never takes a noise worse than he'd take the same one closer up. So if one upsets him, let him settle, and then try moving it away."
      </Note>
      <Note title="Four turns a day">
        "You're home on Mondays, Wednesdays and Saturdays. Turns that you don't use are spent settling, and a night takes away half of the stress that's left."
      </Note>
      <Note title="Keep going">
        "One press makes the chosen noise again and again, a turn each, for the rest of the day's turns. It doesn't end the day. It stops early at a warning, or if a noise is too much, and leaves you the turns that are left."
      </Note>
      <Note title="The site works all week">
        "Each of the first five machines is heard on its Monday, Wednesday and Saturday mornings. An accident may come first, and then his signs go by the machine. The pile driver comes once, and ends the game."
      </Note>
      <Note title="The kitchen">
        "Moving his bed there, or back, takes a turn and is no rest. From the kitchen, the first five machines are a step further off, but the kettle, the washing machine and a falling spoon are a step closer. The pile driver shakes the whole house."
      </Note>
      <Note title="Advice on his bed">
        "It goes by what you can see, which is the map and his signs. It can't know what the morning will bring, so it can turn out wrong."
      </Note>
      <Note title="Forty stars">
        "Each morning that he takes one of the first five machines calmly earns 2 stars, or 1 from the kitchen. Calmly means Slept, Curious or Watchful. In either room, the pile driver earns 10, 8 or 6 for those."
      </Note>
    </div>
    <footer><button class="primary" on.click={on.close()}>"Back to {rescue.title}"</button></footer>
  </dialog.Dialog>
}

view Note(title: Str, children: view()) {
  <div><h3>{title}</h3><p>children()</p></div>
}
