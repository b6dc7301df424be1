// The search in its plain form, for designs that are too large for the model. It tries every order
// of purchases, and drops a village only when another beats it or a faster plan is known.
import ./counts { Counts }
import ./design { Design, last_tick }
import ./rules { Rules }
import ./village { Village }

pub fn fastest_finish(design: Design) -> Int? {
  rules = Rules.new(design)
  var fastest: Int? = none, layer = Map<Counts, List<Village>>()
  layer[rules.start_counts] = [Village.at_start(rules)]
  while not layer.is_empty() {
    var next = Map<Counts, List<Village>>()
    for begun, villages in layer {
      for village in villages {
        var idler = copy village
        if idler.wait_for(rules, rules.goal, deadline(fastest)) { fastest = idler.now }
        for id, kind in design.kinds {
          if begun.get(id) == kind.limit { continue }
          var buyer = copy village, more = copy begun
          if not buyer.buy(rules, id, deadline(fastest) - kind.time) { continue }
          more.add(id, 1)
          edit rivals = next.get_or_insert(more, [])
          if rivals.any(rival => beats(rules, rival, buyer)) { continue }
          rivals.retain(rival => not beats(rules, buyer, rival))
          rivals.push(buyer)
        }
      }
    }

    layer = next
  }

  fastest
}

fn deadline(fastest: Int?) -> Int {
  if fastest is some(finish) { finish - 1 } else { last_tick }
}

// Both have to have bought the same things.
pub fn beats(rules: Rules, a: Village, b: Village) -> Bool {
  if a.now > b.now { return false }
  var later = copy a
  later.advance_to(rules, b.now)
  later.stock.covers(b.stock) and later.jobs.all(job => {
    later.jobs.count(other => other.kind == job.kind and other.finish >= job.finish)
      <= b.jobs.count(other => other.kind == job.kind and other.finish >= job.finish)
  })
}
