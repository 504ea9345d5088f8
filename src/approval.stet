// The head mechanic's approval of a plan. Nothing can be committed without one.
import ./plan { Plan }
import ./planner { PlanInput }
import ./sheets { Sheets }

pub type Approval {
  pub readonly input: PlanInput,
  pub readonly plan: Plan,
  pub readonly sheets: Sheets,
}
  claim @sheets.are_for(@plan)
  claim every choice in @input.choices { choice.is_followed_on(@sheets) }

pub type Verdict = approved(Approval) | not_as_seen | unmet_choices

// `version` is that of the sheets that the mechanic has looked at.
pub fn judge(plan: Plan, input: PlanInput, version: Str) -> Verdict {
  claim match result {
    :approved(it) =>
      it.plan == plan and identical(it.input, input) and it.sheets.version() == version
    // A plan is only refused for a reason that's true.
    :not_as_seen => sheets.sheets_for(plan).version() != version
    :unmet_choices => any choice in input.choices {
      not choice.is_followed_on(sheets.sheets_for(plan))
    }
  }

  paperwork = sheets.sheets_for(plan)
  if paperwork.version() != version { return :not_as_seen }
  if not input.choices.all(choice => choice.is_met_by(plan)) { return :unmet_choices }
  :approved(Approval { input, plan, sheets: paperwork })
}
