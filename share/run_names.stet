// How the screens say which run they mean. Steps and runs are given by position, from 0. A step's
// first run goes by the step's name alone.

// The whole name, for a sentence.
pub fn run_name(step: Int, run: Int) -> Text { with_run_number("step {step + 1}", run) }

test run_name {
  2, 0 => "step 3"
  2, 1 => "step 3, run 2"
}

// For a heading that already names the step.
pub fn with_run_number(heading: Str, run: Int) -> Text {
  if run == 0 { heading } else { "{heading}, run {run + 1}" }
}

test with_run_number {
  "1. Acetylation", 0 => "1. Acetylation"
  "1. Acetylation", 1 => "1. Acetylation, run 2"
}

// For words about a top-up, which is taken to be for the next step unless they say otherwise.
pub fn with_top_up_purpose(words: Str, step: Int, run: Int) -> Text {
  if run == 0 { words } else { "{words} for {run_name(step, run)}" }
}

test with_top_up_purpose {
  "500 mg", 2, 0 => "500 mg"
  "500 mg", 2, 1 => "500 mg for step 3, run 2"
}
