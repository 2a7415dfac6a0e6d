// A made-up class in its fourth week, working through a well-known teaching synthesis.
import ../share/amounts { Portion, Price }
import ../share/plan { RunsAllowed, Settings }
import ./report { Stage }

pub const settings = Settings {
  title: "CHEM 242: Multistep Synthesis",
  material: "aniline",
  issued: 1_200,
}

// The position of the step whose lab day is today.
pub const this_week = 3

// The best yields come from the compounds' molar masses.
pub table Experiment | title: Str | product: Str | minimum: Portion | best_yield: Portion
    | price: Price | runs_allowed: RunsAllowed {
  first  | "Acetylation"  | "acetanilide"                    | 1_000 | 1_451 | 0.5  | 2
  second | "Bromination"  | "4-bromoacetanilide"             | 1_000 | 1_584 | 0.5  | 2
  third  | "Chlorination" | "4-bromo-2-chloroacetanilide"    | 1_100 | 1_277 | 0.75 | 2
  fourth | "Hydrolysis"   | "4-bromo-2-chloroaniline"        | 900   | 748   | 1    | 1
  fifth  | "Iodination"   | "4-bromo-2-chloro-6-iodoaniline" | 500   | 805   | 1.5  | 1
  sixth  | "Deamination"  | "1-bromo-3-chloro-5-iodobenzene" | 450   | 430   | 2    | 1
}

// `recoveries` has a percentage for each confirmed step, and `stage` is where the next one stands.
// `second_run` is the percentage from running the last of those steps again.
pub data Story {
  name: Text,
  recoveries: List<Int>,
  second_run: Int? = none,
  stage: Stage,
  note: Text,
}

fn story(name: Str, recoveries: List<Int>, stage: Stage, note: Str = "") -> Story {
  Story { name, recoveries, stage, note }
}

pub const stories: List<Story> = [
  story("Amara Okafor", [84, 79, 81, 86], :ready),
  story("Ben Castellanos", [71, 48, 74], :awaiting_confirmation, "Tan needles, m.p. 68–70 °C"),
  story("Chloe Lindqvist", [78, 72, 41], :top_up_asked, "The filter paper tore."),
  story("Dev Raman", [88, 83, 77], :awaiting_confirmation),
  story("Elif Demir", [45, 76, 58, 61], :short),
  story("Farid Haddad", [74, 69, 80], :at_bench),
  story("Grace Whitfield", [81, 75, 72], :sent_back),
  story(
    "Hiro Tanaka",
    [69, 80, 76, 44],
    :top_up_asked,
    "It oiled out, and I lost some recrystallizing.",
  ),
  story("Imani Brooks", [90, 85, 83], :awaiting_confirmation, "White crystals, m.p. 70–71 °C"),
  story("Jonas Weber", [66, 52], :short),
  story("Katya Morozova", [79, 74, 78, 80], :ready),
  story("Luis Ferreira", [73, 77, 79], :ready),
  Story { ..story("Mei Lin", [82, 78, 24], :ready), second_run: 77 },
]
