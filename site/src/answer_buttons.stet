// Which buttons a reliance's card has. Someone who leads both teams gets both sides'.
import ../../src/dependencies { Dependency }
import ./promiser_buttons { DisputeButtons, ObjectionButtons }
import ./relying_buttons { DroppedRelianceButtons, RelianceButtons }

pub view AnswerButtons(dependency: Dependency) {
  live issue = dependency.question?.issue

  if dependency.relying.is_mine {
    if @issue is some(:dropped(_)) {
      <DroppedRelianceButtons own={dependency.relying} relied={dependency.relied}/>
    } else {
      <RelianceButtons own={dependency.relying} relied={dependency.relied} issue={@issue}/>
    }
  }
  if dependency.relied.card.is_mine {
    if @issue is some(:unsettled(_, some(objection))) and objection.reply is none {
      <ObjectionButtons
        theirs={dependency.relying}
        own={dependency.relied}
        raised={objection.raised}
      />
    }
    if @issue is some(:disputed(:raised)) and dependency.relied.dispute is some(dispute) {
      <DisputeButtons theirs={dependency.relying} own={dependency.relied} raised={dispute.raised}/>
    }
  }
}
