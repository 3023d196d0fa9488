// The choices that make up a practice noise, one row for each of its qualities.
import ../art/prop_art { PropArt }
import ../art/ripples { Glyph }
import ../noise { Noise }
import ../props { Prop }
import ../words

pub view Planner(plan: Noise, on.arrange: Noise) {
  kit = props.prop_for(plan.depth).kit

  <div class="planner">
    <Row title="What" hint="shrill to deep">
      for prop in Prop.all {
        <Choice
          group="depth"
          label={prop.title}
          wanted={Noise { ..plan, depth: prop.depth }}
          plan={plan}
          on.arrange={on.arrange(value)}
        >
          <svg class="prop" viewBox="-32 -32 64 60" aria-hidden="true"><PropArt prop={prop}/></svg>
        </Choice>
      }
    </Row>
    <Row title="How" hint="gradual to sudden">
      for suddenness in 0..=5 {
        <Choice
          group="suddenness"
          label={words.capitalized(words.manner(kit, suddenness))}
          wanted={Noise { ..plan, suddenness }}
          plan={plan}
          is_disabled={suddenness > kit.sharpest}
          on.arrange={on.arrange(value)}
        >
          <Glyph noise={Noise(plan.depth, suddenness, 1)}/>
        </Choice>
      }
    </Row>
    <Row title="Where" hint="near to far">
      for distance in 0..=3 {
        <Choice
          group="distance"
          label={words.capitalized(words.distance(distance))}
          wanted={Noise { ..plan, distance }}
          plan={plan}
          on.arrange={on.arrange(value)}
        >
          <Glyph noise={Noise { ..plan, distance }}/>
        </Choice>
      }
    </Row>
  </div>
}

view Row(title: Str, hint: Str, children: view()) {
  <div class="line" role="radiogroup" aria-label={title}>
    <p><strong>{title}</strong><small>{hint}</small></p>
    <div class="choices">children()</div>
  </div>
}

view Choice(
  group: Literal,
  label: Str,
  wanted: Noise,
  plan: Noise,
  is_disabled: Bool = false,
  children: view(),
  on.arrange: Noise,
) {
  <label>
    <input
      type="radio"
      name={group}
      checked={wanted == plan}
      disabled={is_disabled}
      on.change={on.arrange(wanted)}
    />
    children()
    <span>{label}</span>
  </label>
}
