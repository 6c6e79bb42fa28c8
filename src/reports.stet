// What the command prints: words for a support agent, or JSON for the game's servers.
import json { Json }
import ./explanations { explain }
import ./ledger { Ledger, Outcome }
import ./plans { Plan }

// Only a plan whose status is `reversed` is to be carried out.
pub table Status   | headline: Str {
  preview          | "Preview only. Nothing has been recorded, so don't act on this plan."
  reversed         | "Reversed. Carry out this plan."
  already_reversed | "Already reversed. Nothing more is taken. Use show to see the earlier plan."
  earlier          | "This is the plan of an earlier reversal. Don't carry it out twice."
}

pub data Report { status: Status, plan: Plan? = none, explanation: Text? = none }

Report is Json

// `status` is for an outcome that has a plan.
pub fn Report.of_outcome(ledger: Ledger, outcome: Outcome, status: Status) -> Report {
  match outcome {
    :planned(plan) => Report.of_plan(ledger, plan, status)
    :already_reversed => Report { status: :already_reversed }
  }
}

pub fn Report.of_plan(ledger: Ledger, plan: Plan, status: Status) -> Report {
  Report { status, plan, explanation: explain(ledger, plan) }
}

pub fn Report.render(self, as_json: Bool) -> Text {
  if as_json { return "{json.pretty(json.encode(self))}\n" }
  explanation = @explanation else return "{@status.headline}\n"
  "{@status.headline}\n\n{explanation}"
}
