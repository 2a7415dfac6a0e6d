// Tells a student's own material from the stockroom's. Once the two are mixed in a flask, every
// later product has them in the same proportion, so a top-up never turns into own yield.
import ../share/amounts { Milligrams, Portion }
import ./notebook { Notebook }

// An amount of one compound, and how much of it goes back to the student's first issue.
pub data Batch { total: Milligrams, own: Milligrams } where own <= total

// One step's material. `topped_up` is the part of `used` that came straight from the stockroom.
pub data Flow { used: Batch, topped_up: Milligrams, product: Batch }

// A batch of `total` with the same share of own material, rounded down.
fn Batch.scaled_to(self, total: Milligrams) -> Batch {
  Batch { total, own: if @total == 0 { 0 } else { @own * total / @total } }
}

// Whether `part` is to `whole` as `own` is to `total`, to the milligram below.
spec fn is_share(part: Int, whole: Int, own: Int, total: Int) -> Bool {
  if total == 0 { part == 0 } else { part * total <= own * whole < (part + 1) * total }
}

// The student's product goes in first, and a top-up makes up the rest.
fn react(carried: Batch, used: Portion, recovered: Milligrams) -> Flow {
  claim result.used.total == used and result.product.total == recovered
  claim result.topped_up == max(0, used - carried.total)

  // A part of a mixed product is as mixed as the rest, so nobody can pick out their own material.
  claim is_share(result.used.own, used - result.topped_up, carried.own, carried.total)

  // Own yield is the product's share that own material made, to the milligram below.
  claim result.product.own * used <= recovered * result.used.own < (result.product.own + 1) * used

  // However large a top-up is, none of it is taken for the student's own.
  claim result.used.own <= carried.own and result.used.own + result.topped_up <= used

  // A student who has never needed the stockroom gets credit for everything.
  claim if carried.own == carried.total and used <= carried.total {
    result.product.own == recovered
  }

  drawn = carried.scaled_to(min(used, carried.total))
  mixture = Batch { total: used, own: drawn.own }
  Flow { used: mixture, topped_up: used - drawn.total, product: mixture.scaled_to(recovered) }
}

// The flow of each step that has been started.
pub fn flows(book: Notebook) -> List<Flow> {
  claim result.size == book.started.size

  // Each step's totals are its weighing's, and its own amounts are exact shares of what it drew on.
  claim every step in 0..result.size {
    (flow, figures) = (result[step], book.started[step].latest.figures)
    total = if step == 0 { book.issued } else { result[step - 1].product.total }
    own = if step == 0 { book.issued } else { result[step - 1].product.own }
    flow.used.total == figures.used
      and flow.product.total == (figures.recovered else 0)
      and flow.topped_up == max(0, figures.used - total)
      and is_share(flow.used.own, figures.used - flow.topped_up, own, total)
      and is_share(flow.product.own, flow.product.total, flow.used.own, figures.used)
  }

  // A student gets credit for everything until a top-up goes in, and never again after that.
  claim every step in 0..result.size {
    product = result[step].product
    if every earlier in 0..=step { result[earlier].topped_up == 0 } {
      product.own == product.total
    } else {
      product.own < product.total or product.total == 0
    }
  }

  // No step begins with more own material than the one before it made.
  claim every step in 1..result.size { result[step].used.own <= result[step - 1].product.own }

  // No step's own yield is a larger share of what was recovered than own material was of what was
  // used.
  claim every step in 0..result.size {
    figures = book.started[step].latest.figures
    result[step].product.own * figures.used <= (figures.recovered else 0) * result[step].used.own
  }

  var found = List<Flow>()
  for runs in book.started {
    weighing = runs.latest
    carried = found.last()?.product else Batch { total: book.issued, own: book.issued }
    found.push(react(carried, weighing.figures.used, weighing.figures.recovered else 0))
  }

  found
}
