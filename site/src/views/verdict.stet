import ../reaction { Reaction }
import ../words

// A label for how he took a noise.
pub view Verdict(reaction: Reaction) {
  <span class="verdict took-{reaction.name}">{words.verdict(reaction)}</span>
}
