// Works out all that a mechanic is told along with the advice, so that the report only words it.
import ./adjustments { Adjustment, Order }
import ./advice { Advice, tightening_first }
import ./plan { Plan }
import ./rebuild { is_held_back_by_wobble }
import ./stand { Stand }
import ./targets { Targets }
import ./wheel { Wheel }

pub type Answer =
  | leave_alone
  | adjust(Worklist)
  | retension(Targets)
  | stronger_wheel(is_held_back_by_wobble: Bool)

// A plan, with its lines in the order that's printed.
pub data Worklist {
  plan: Plan,

  // For each line, the least and the most that its spoke may pull straight after its own turn. It's
  // empty if the wheel has no chart to read those from.
  spans: List<(F64, F64)>,

  // The tightening was to come first, but that wasn't safe.
  is_order_refused: Bool,
}

pub fn Answer.of(wheel: Wheel, take advice: Advice, tightens_first: Bool = false) -> Answer {
  ordered = if tightens_first { tightening_first(wheel, advice) } else { advice }
  match take ordered {
    :leave_alone => :leave_alone
    :adjust(plan) => :adjust(Worklist.of(wheel, plan, tightens_first))
    :retension(even) => :retension(Targets.of(even))
    :stronger_wheel => :stronger_wheel(is_held_back_by_wobble(wheel))
  }
}

fn Worklist.of(wheel: Wheel, take plan: Plan, tightens_first: Bool) -> Worklist {
  lines = plan.adjustments
  spans: List<(F64, F64)> = if wheel.chart is none { [] } else { spans_on_the_way(wheel, lines) }
  is_order_refused = tightens_first and lines != Order.tighten_first.sorted(lines)
  Worklist { plan, spans, is_order_refused }
}

fn spans_on_the_way(wheel: Wheel, lines: [Adjustment]) -> List<(F64, F64)> {
  stand = Stand.of(wheel) else panic("a wheel with a list doesn't buckle")
  List.filled_by(lines.size, at => {
    stand.span_after(lines[..at + 1], lines[at].spoke)
      else panic("the rim settles after a safe line")
  })
}
