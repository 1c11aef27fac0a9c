// Lays out the booth script: what to say in each pause, what was shortened, and what didn't fit.
import ./entries
import ./fallbacks { choose_fallbacks }
import ./omissions
import ./page { LeftOut, Page }
import ./planner { Placement, planned_wording }
import ./script { Description, Script }
import ./specs/booth_spec { in_parts }
import ./specs/plan_spec
import ./specs/reader_spec
import ./specs/score_spec
import ./timing { seconds_text }

pub fn render(play: Script, plan: [Placement], with_fallbacks: Bool) -> Page {
  // Only a plan that keeps every rule is ever laid out.
  proved require plan_spec.is_valid(play, plan) and score_spec.is_best(play, plan)
  proved require plan_spec.gives_nothing_away(play, plan)
  proved require script.pauses_match_beats(play.pauses, play.beats)
  proved require reader_spec.needs_look_back(play)
  claim in_parts(result.parts) == booth_spec.for_plan(
    play,
    plan,
    if with_fallbacks { choose_fallbacks(play, plan) } else { Map() },
  )

  fallbacks = if with_fallbacks { choose_fallbacks(play, plan) } else { Map() }
  var page = Page()
  page.add(:summary(plan.size, play.descriptions.size, play.pace))
  entries.add_entries(edit page, play, plan, fallbacks)
  add_shortened(edit page, play, plan)
  add_left_out(edit page, play, plan)
  page
}

fn add_shortened(edit page: Page, play: Script, plan: [Placement]) {
  claim in_parts(page.parts) == in_parts((old page).parts)

  shortened = plan.filter(placement => placement.wording > 0)
  if not shortened.is_empty() { page.add(:heading("SHORTENED")) }
  for placement in shortened {
    description = play.descriptions[placement.description]
    page.add(:shortened(description.line))
    page.add(:row(:full, description.wordings[0].text))
    page.add(:row(:shorter, planned_wording(play, placement).text))
  }
}

fn add_left_out(edit page: Page, play: Script, plan: [Placement]) {
  proved require plan_spec.is_in_order(plan)
  claim in_parts(page.parts)
    == in_parts((old page).parts)
      + plan_spec.unplaced(play, plan).flat_map(at => booth_spec.for_left_out(play, at))

  left_out = omissions.left_out(play, plan)
  if not left_out.is_empty() { page.add(:heading("DIDN'T FIT")) }
  for done, at in left_out {
    invariant in_parts(page.parts)
      == in_parts((old page).parts) + plan_spec.unplaced(play, plan)[..done]
        .flat_map(each => booth_spec.for_left_out(play, each))

    description = play.descriptions[at]
    page.add(:left_out(LeftOut {
      line: description.line,
      priority: description.priority,
      is_surprise: description.is_surprise,
      text: description.wordings[0].text,
    }))

    page.add(:row(:why, explanation(play, plan, description)))
  }
}

fn explanation(play: Script, plan: [Placement], description: Description) -> Text {
  proved require plan_spec.is_in_order(plan)

  match omissions.reason(play, plan, description) {
    :no_pause => "No pause is marked in its stretch."
    :only_silence => "Its stretch has only protected silence."
    :would_spoil(surprise) => {
      whose = if description.is_surprise { "the" } else { "line {surprise.line}'s" }
      "Every open pause in its stretch comes before {whose} surprise."
    }
    :too_long(pause) => {
      fewest = omissions.fewest_words(description).with_noun("word", "words")
      room = timing.words_that_fit(pause.length, play.pace)
      "Its shortest wording has {fewest}. The longest pause that it may use "
        + "({seconds_text(pause.length)}, line {pause.line}) holds {room}."
    }
    :unmet(need) => {
      line = play.descriptions[need.mention.source].line
      "It needs \"{need.quote}\" from line {line}, which isn't said."
    }
    :crowded_out if description.needs.any(own => not own.is_empty()) =>
      "Saying it in order would push out what it needs, or a description of the same or higher "
        + "priority."
    :crowded_out =>
      "Saying it in order would push out a description of the same or higher priority."
  }
}
