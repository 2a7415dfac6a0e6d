// The words that the claims about a notebook are written in. They come from NOTES.md, and call none
// of the notebook's methods, so that a mistake in one of those can't get into its own claim.
import ./notebook { Notebook }

pub spec fn is_confirmed(book: Notebook, step: Int) -> Bool {
  0 <= step < book.weighings.size and book.weighings[step].review is :confirmed
}

// Whether this is the step to start now.
pub spec fn is_next(book: Notebook, step: Int) -> Bool {
  step == book.weighings.size and (step == 0 or is_confirmed(book, step - 1))
}

// Whether this step has been started, and its student may still correct it.
pub spec fn is_open(book: Notebook, step: Int) -> Bool {
  step >= 0 and step == book.weighings.size - 1 and not is_confirmed(book, step)
}

// The first issue, or else the confirmed product of the step before.
pub spec fn carried(book: Notebook, step: Int) -> Int {
  if step == 0 { return book.issued }
  if is_confirmed(book, step - 1) { book.weighings[step - 1].figures.recovered else 0 } else { 0 }
}

pub spec fn granted(book: Notebook, step: Int) -> Int {
  book.top_ups.sum(top_up => if top_up.step == step { top_up.amount } else { 0 })
}

// All that the student may use in a step.
pub spec fn supply(book: Notebook, step: Int) -> Int { carried(book, step) + granted(book, step) }
