// The words for each piece of advice. The advice on his bed has its own, in bed_advice.stet.
part of advice

fn wording(chosen: Advice) -> Text {
  match chosen {
    :settle_after_panic =>
      "Noises like that one will frighten him more now. Let him settle before anything else."
    :sleep_after_panic =>
      "Noises like that one will frighten him more now. That's all for today, so let him sleep."
    :day_is_done => "That's all for today. A night's sleep will take half of his stress away."
    :too_big_a_step =>
      "His ears say that the noise is too big a step. Let him settle, then try a gentler one."
    :was_not_ready =>
      "His ears say that he wasn't ready for that noise, even rested. Let him settle."
    :too_much_stress =>
      "His ears say that he'd manage it rested, but his stress tipped him over. Let him settle."
    :on_his_bed(due) => due.wording()
    :off_his_food =>
      "He's off his food, so he's carrying stress, and any noise will seem worse than it is."
    :rest_before(machine) =>
      "The {machine.title.lower_ascii()} comes next. He'll take it best if he goes to bed relaxed."
    :begin_gently => "Begin with something gentle and far off, and see what he makes of it."
    :edge_toward(next) => "He coped. Now find the {next.title.lower_ascii()} on the map, at number {next.number()}, and edge toward it."
    :step_up => "That one's easy now, so it teaches him little. He's ready for a step up."
    :did_him_good => "That did him good, and noises like it will be easier too."
    :at_his_edge =>
      "That's his edge. He learns most there, but it tires him, so watch his appetite."
    :work_toward(next) => "He's ready when you are. Work toward the {next.title.lower_ascii()}, at number {next.number()} on the map, a step at a time."
  }
}
