// Compares the picker with the slow model in model.tests, on generated rules and events.
import ./helpers { Day, Span }
import ./model { ClosedWeekdays, Length, ModelRules, ModelStayTerms, Window }
import ./model_comparisons { Step, expect_same_reasons, expect_same_steps }

fn any_range() -> ModelRules {
  ModelRules {
    today: 1,
    period: :any_time,
    limits: none,
    blocked: [],
    min_days: 1,
    lengths: none,
    no_start_on: [],
    no_end_on: [],
    stay_terms: none,
  }
}

// Generated rules often allow nothing, so here the stay terms do nearly all of the refusing.
fn ModelStayTerms.with_few_rules(self, blocked: Day?, no_end_on: ClosedWeekdays) -> ModelRules {
  ModelRules {
    ..any_range(),
    blocked: if blocked is some(day) { [day] } else { [] },
    no_end_on,
    stay_terms: self,
  }
}

test "every cell agrees with the model after every step" (rules: ModelRules, steps: List<Step>) {
  expect_same_steps(rules, steps, each(Window.all))
}

type FewSteps = List<Step> where it.size <= 4

// Generated steps seldom set a range aside, so here they come after that.
test "Escape agrees with the model, whatever happens after a range is set aside" (
  range: Span,
  restart: Day,
  between: FewSteps,
) {
  before: List<Step> = [:choose(range.first, range.last()), :click(restart)]
  expect_same_steps(any_range(), before + between + [:escape], each(Window.all))
}

test "every arrival and departure has the model's reason" (
  terms: ModelStayTerms,
  blocked: Day?,
  no_end_on: ClosedWeekdays,
) {
  expect_same_reasons(terms.with_few_rules(blocked, no_end_on), each(Window.all))
}

test "every departure has the model's reason under limits in both days and nights" (
  terms: ModelStayTerms,
  min_days: Length,
  lengths: Length?,
) {
  rules = ModelRules { ..any_range(), min_days, lengths, stay_terms: terms }
  expect_same_reasons(rules, :month_end)
}

// Generated bookings seldom leave a gap, so here two of them are put around one.
test "every arrival and departure in a gap has the model's reason" (
  drawn: ModelStayTerms,
  gap: Span,
  blocked: Day?,
  no_start_on: ClosedWeekdays,
  no_end_on: ClosedWeekdays,
) {
  before = Span { first: max(gap.first - 1, 1), more_days: 1 }
  after = Span { first: gap.last(), more_days: 1 }
  terms = ModelStayTerms { ..drawn, bookings: [before, after], fill_gaps: true }
  rules = ModelRules { ..terms.with_few_rules(blocked, no_end_on), no_start_on }
  expect_same_reasons(rules, each(Window.all))
}
