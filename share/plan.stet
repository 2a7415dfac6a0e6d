// The course as its instructor has planned it: a chain of steps, each of which starts from the
// product of the one before.
import time
import ./amounts { Portion, Price, Targets }

pub const max_steps = 20

pub type Title = Text
  where not it.is_blank() and it.char_count() <= 60, "Enter a name of up to 60 characters."

// Everyone is issued some of the first step's `material`, free.
pub data Settings { title: Title, material: Title, issued: Portion }

pub type RunsAllowed = Int where 1 <= it <= 3, "Allow from 1 to 3 runs."

// `price` is for a top-up of this step's starting material.
pub data Details {
  title: Title,
  product: Title,
  day: time.Date?,
  targets: Targets,
  price: Price,
  runs_allowed: RunsAllowed = 1,
}

pub data Step { key id: Text, details: Details }

pub data Course {
  settings: Settings = Settings {
    title: "Synthesis lab",
    material: "starting material",
    issued: 2_000,
  },
  steps: List<Step> = [],
}

// A step in its place in the chain, with the compound that it starts from. Code finds it by its
// `position`, from 0, and people read its `number`, from 1.
pub data Link { key id: Text, position: Size, number: Int, material: Text, details: Details }

pub fn Link.label(self) -> Text { "{@number}. {@details.title}" }

pub fn Course.chain(self) -> List<Link> {
  var chain = List<Link>()
  for at, step in @steps {
    material = if at == 0 { @settings.material } else { @steps[at - 1].details.product }
    chain.push(Link { id: step.id, position: at, number: at + 1, material, details: step.details })
  }

  chain
}

// Nobody begins the term short, whatever the settings say.
pub fn Course.issue(self) -> Portion {
  max(@settings.issued, @steps.first()?.details.targets.minimum else 1)
}
