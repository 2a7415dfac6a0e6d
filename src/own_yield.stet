// Tells a student's own material from the stockroom's. Once the two are mixed in a flask, every
// later product has them in the same proportion, so a top-up never turns into own yield.
import ../share/amounts { Milligrams, Portion }
import ./notebook { Notebook, Weighing }

// An amount of one compound, and how much of it goes back to the student's first issue. A pool
// can hold more than one weighing could.
pub data Batch { total: Size, own: Size } where own <= total

// One run's material. `topped_up` is the part of `used` that came straight from the stockroom.
pub data Flow { used: Batch, topped_up: Milligrams, product: Batch }

// A batch of `total` with the same share of own material, rounded down.
fn Batch.scaled_to(self, total: Milligrams) -> Batch {
  Batch { total, own: if @total == 0 { 0 } else { @own * total / @total } }
}

// Whether `part` is to `whole` as `own` is to `total`, to the milligram below.
spec fn is_share(part: Int, whole: Int, own: Int, total: Int) -> Bool {
  if total == 0 { part == 0 } else { part * total <= own * whole < (part + 1) * total }
}

// The student's product goes in first, and a top-up makes up the rest. `spent` is what the step's
// earlier runs have used.
fn react(carried: Batch, spent: Size, used: Portion, recovered: Milligrams) -> Flow {
  claim result.used.total == used and result.product.total == recovered
  claim result.topped_up == max(0, used - max(0, carried.total - spent))

  // A part of a mixed product is as mixed as the rest, so nobody can pick out their own material.
  claim is_share(result.used.own, used - result.topped_up, carried.own, carried.total)

  // Own yield is the product's share that own material made, to the milligram below.
  claim result.product.own * used <= recovered * result.used.own < (result.product.own + 1) * used

  // However large a top-up is, none of it is taken for the student's own.
  claim result.used.own <= carried.own and result.used.own + result.topped_up <= used

  // A student gets credit for everything unless some of it came from the stockroom.
  claim if carried.own == carried.total and result.topped_up == 0 {
    result.product.own == recovered
  } else {
    result.product.own < recovered or recovered == 0
  }

  drawn = carried.scaled_to(min(used, max(0, carried.total - spent)))
  mixture = Batch { total: used, own: drawn.own }
  Flow { used: mixture, topped_up: used - drawn.total, product: mixture.scaled_to(recovered) }
}

pub spec fn total_made(flows: [Flow]) -> Int { flows.sum(flow => Int(flow.product.total)) }
pub spec fn own_made(flows: [Flow]) -> Int { flows.sum(flow => Int(flow.product.own)) }

// These runs' products, poured together.
pub fn pool(flows: [Flow]) -> Batch {
  claim result.total == total_made(flows) and result.own == own_made(flows)

  Batch {
    total: flows.sum(flow => Int(flow.product.total)),
    own: flows.sum(flow => Int(flow.product.own)),
  }
}

// Whether these are the flows of a step's runs, which drew on `total`, of which `own` was their
// student's. Each run's totals are its weighing's, and its own amounts are exact shares.
spec fn follows(flows: [Flow], runs: [Weighing], own: Int, total: Int) -> Bool {
  flows.size == runs.size and every run in 0..runs.size {
    (flow, figures) = (flows[run], runs[run].figures)
    left = max(0, total - runs[..run].sum(weighing => Int(weighing.figures.used)))
    flow.used.total == figures.used
      and flow.product.total == (figures.recovered else 0)
      and flow.topped_up == max(0, figures.used - left)
      and is_share(flow.used.own, figures.used - flow.topped_up, own, total)
      and is_share(flow.product.own, flow.product.total, flow.used.own, figures.used)
  }
}

spec fn is_unaided(flows: [Flow]) -> Bool {
  every flow in flows { flow.topped_up == 0 }
}

// Whether a top-up went into a step's pool. A later run that gave nothing leaves that as it was.
spec fn is_mixed(flows: [Flow]) -> Bool {
  any run in 0..flows.size {
    flows[run].topped_up > 0 and (run == 0 or flows[run].product.total > 0)
  }
}

fn run_step(carried: Batch, runs: [Weighing]) -> List<Flow> {
  claim follows(result, runs, carried.own, carried.total)

  // However a pool is split between runs, none of its own material is counted twice.
  claim result.sum(flow => Int(flow.used.own)) <= carried.own

  var found = List<Flow>(), spent = 0
  for weighing in runs {
    found.push(react(carried, spent, weighing.figures.used, weighing.figures.recovered else 0))
    spent += weighing.figures.used
  }

  found
}

// For each step that has been started, the flow of each of its runs.
pub fn flows(book: Notebook) -> List<List<Flow>> {
  claim result.size == book.started.size

  // Each step draws on the issue, or else on the pool of all the runs of the step before.
  claim every step in 0..result.size {
    total = if step == 0 { book.issued } else { total_made(result[step - 1]) }
    own = if step == 0 { book.issued } else { own_made(result[step - 1]) }
    follows(result[step], book.started[step].earlier + [book.started[step].latest], own, total)
  }

  // No step's runs together begin with more own material than the step before it made.
  claim every step in 0..result.size {
    own = if step == 0 { book.issued } else { own_made(result[step - 1]) }
    result[step].sum(flow => Int(flow.used.own)) <= own
  }

  // A student gets credit for everything until a top-up goes in, and never again after that.
  claim every step in 0..result.size {
    (own, total) = (own_made(result[step]), total_made(result[step]))
    (if every earlier in 0..=step { is_unaided(result[earlier]) } { own == total })
      and (if any earlier in 0..=step { is_mixed(result[earlier]) } { own < total or total == 0 })
  }

  // No run's own yield is a larger share of what was recovered than own material was of what was
  // used, and no top-up is among that.
  claim every step in result {
    every flow in step {
      flow.product.own * flow.used.total <= flow.product.total * flow.used.own
        and flow.used.own + flow.topped_up <= flow.used.total
    }
  }

  var found = List<List<Flow>>(), carried = Batch { total: book.issued, own: book.issued }
  for runs in book.started {
    step = run_step(carried, runs.all())
    carried = pool(step)
    found.push(step)
  }

  found
}
