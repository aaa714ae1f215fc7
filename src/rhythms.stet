// The search for patterns. histories.stet and followers.stet only propose rules, and
// `patterns.gather` supplies their dates.
import ./chart { Chart }
import ./dates { Day }
import ./followers
import ./histories { Proposal }
import ./patterns { Gap, Pattern }
import ./slates
import ./steady { is_steady }
import ./threads { Thread }
import ./trails

pub fn find(chart: Chart, today: Day) -> List<Pattern> {
  claim every pattern in result {
    pattern.is_borne_out(chart) and pattern.hides_nothing(chart, chart.horizon(today))
  }

  // A yarn that keeps a steady beat is never left without a rhythm of its own.
  claim every yarn in 0..chart.yarns.size {
    every period: Gap {
      if is_steady(chart.sightings[yarn], chart.written_days, period) {
        any pattern in result { pattern.yarn == yarn and pattern.rule is not :after(_, _) }
      }
    }
  }

  var found = List<Pattern>()
  proposed = proposals(chart)
  for done, proposal in proposed {
    invariant found.size == done
    invariant every at in 0..done {
      found[at].yarn == proposed[at].yarn and found[at].rule == proposed[at].rule
    }

    found.push(
      patterns.gather(chart, proposal.yarn, proposal.rule, proposal.since, chart.horizon(today))
        else panic("a proposal has enough dates")
    )
  }

  found
}

fn proposals(chart: Chart) -> List<Proposal> {
  claim every yarn in 0..chart.yarns.size {
    every period: Gap {
      if is_steady(chart.sightings[yarn], chart.written_days, period) {
        any proposal in result { proposal.yarn == yarn and proposal.rule is not :after(_, _) }
      }
    }
  }

  var chosen = List<Proposal>()
  all_trails = trails.of(chart)
  for yarn in 0..chart.yarns.size {
    thread = Thread(chart, yarn)
    var own = histories.own_history(chart, thread, slates.clean_slate(chart, thread))
    if own.latest is some(proposal) { chosen.push(proposal) }

    for leader in 0..chart.yarns.size {
      if leader == yarn { continue }
      if followers.find(chart, all_trails, yarn, leader, edit own) is some(proposal) {
        chosen.push(proposal)
      }
    }
  }

  chosen
}
