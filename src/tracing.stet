// Follows a dish through its preparations and substitutes, and judges it by all that it finds.
part further_chains

import ./kitchen { Kitchen, Product, Verdict }
import ./names { Key }
import ./standards { Standard }

// A dish, and then each item that the one before it can use.
pub type Chain = List<Key>

pub spec fn is_chain(kitchen: Kitchen, chain: [Key], dish: Key, item: Key) -> Bool {
  chain.size > 0
    and chain[0] == dish
    and chain[chain.size - 1] == item
    and every i in 1..chain.size { kitchen.can_use(chain[i - 1], chain[i]) }
}

pub spec fn repeats_nothing(chain: [Key]) -> Bool {
  every later in 0..chain.size {
    every earlier in 0..later { chain[earlier] != chain[later] }
  }
}

// The item can end up in the dish, by a chain of any length.
pub spec fn reaches(kitchen: Kitchen, dish: Key, item: Key) -> Bool {
  any chain: List<Key> { is_chain(kitchen, chain, dish, item) }
}

// `parent` is the position of the visit that first led here. The dish's own visit is first.
data Visit { item: Key, parent: Size }

spec fn is_tree(kitchen: Kitchen, dish: Key, visits: [Visit]) -> Bool {
  visits.size > 0 and visits[0].item == dish and every at in 1..visits.size {
    visits[at].parent < at and kitchen.can_use(visits[visits[at].parent].item, visits[at].item)
  }
}

spec fn is_visited(visits: [Visit], item: Key) -> Bool {
  any visit in visits { visit.item == item }
}

spec fn visits_each_once(visits: [Visit]) -> Bool {
  every later in 0..visits.size {
    every earlier in 0..later { visits[earlier].item != visits[later].item }
  }
}

// Visits each item once, nearest first, so substitutes may stand in for each other.
fn visit_all(kitchen: Kitchen, dish: Key) -> List<Visit> {
  claim is_tree(kitchen, dish, result)
  claim is_closed(kitchen, result)
  claim visits_each_once(result)

  var visits: List<Visit> = [Visit { item: dish, parent: 0 }], seen = Set.of([dish]), at = 0
  while at < visits.size {
    // Whatever a finished visit can use has been seen, so nothing is missed when the loop ends.
    invariant every done in 0..at {
      every used: Key {
        if kitchen.can_use(visits[done].item, used) { seen.has(used) }
      }
    }

    invariant visits_each_once(visits) and every visit in visits { seen.has(visit.item) }

    uses = kitchen.uses(visits[at].item)
    spec before = visits
    spec seen_before = seen
    for index, used in uses {
      invariant before.is_prefix_of(visits) and is_tree(kitchen, dish, visits)
      invariant every item: Key {
        if seen.has(item) { is_visited(visits, item) }
      }

      invariant every item: Key {
        if seen_before.has(item) { seen.has(item) }
      }

      invariant every done in 0..index { seen.has(uses[done]) }
      invariant visits_each_once(visits) and every visit in visits { seen.has(visit.item) }

      if seen.add(used) { visits.push(Visit { item: used, parent: at }) }
    }

    at += 1
  }

  visits
}

spec fn is_closed(kitchen: Kitchen, visits: [Visit]) -> Bool {
  every visit in visits {
    every used: Key {
      if kitchen.can_use(visit.item, used) { is_visited(visits, used) }
    }
  }
}

// The dish itself, and all that can end up in it.
pub fn items_in(kitchen: Kitchen, dish: Key) -> List<Key> {
  claim every item: Key { result.has(item) == reaches(kitchen, dish, item) }

  visits = visit_all(kitchen, dish)
  proof visits_are_complete(kitchen, dish, visits)
  prove every at in 0..visits.size { reaches(kitchen, dish, visits[at].item) } by {
    visit_is_reached(kitchen, dish, visits, at)
  }

  visits.map(visit => visit.item)
}

// The items of a visit's forebears, and then its own.
spec fn lineage(visits: [Visit], at: Size) -> [Key] {
  decreases at

  visit = visits.get(at) else return []
  if visit.parent < at { lineage(visits, visit.parent) + [visit.item] } else { [visit.item] }
}

proof fn visit_is_reached(kitchen: Kitchen, dish: Key, visits: [Visit], at: Int) {
  require is_tree(kitchen, dish, visits), 0 <= at < visits.size <= Size.max_items()
  claim lineage(visits, at).size <= at + 1
  claim is_chain(kitchen, lineage(visits, at), dish, visits[at].item)
  claim reaches(kitchen, dish, visits[at].item)
  decreases at

  if at > 0 { visit_is_reached(kitchen, dish, visits, visits[at].parent) }
}

fn chain_to(kitchen: Kitchen, dish: Key, visits: [Visit], end: Size) -> Chain {
  proved require end < visits.size, is_tree(kitchen, dish, visits), visits_each_once(visits)
  claim is_chain(kitchen, result, dish, visits[end].item) and repeats_nothing(result)

  var backward: Chain = [visits[end].item], at = end
  while at > 0 {
    invariant backward[0] == visits[end].item and backward[backward.size - 1] == visits[at].item
    invariant every i in 1..backward.size { kitchen.can_use(backward[i], backward[i - 1]) }
    invariant repeats_nothing(backward)
    invariant every earlier in 0..at { not backward.has(visits[earlier].item) }

    at = visits[at].parent
    backward.push(visits[at].item)
  }

  backward.reversed()
}

// An item that falls short of a standard, and a chain to it. A report shows no other chains.
pub type Finding { pub readonly item: Key, pub readonly chain: Chain }
  claim repeats_nothing(@chain)

// Finds every item in the dish whose own record gets this verdict, each by a shortest chain.
fn find(kitchen: Kitchen, dish: Key, standard: Standard, verdict: Verdict) -> List<Finding> {
  claim every finding in result {
    is_chain(kitchen, finding.chain, dish, finding.item)
      and kitchen.own_verdict(finding.item, standard) == verdict
  }

  claim every item: Key {
    if reaches(kitchen, dish, item) and kitchen.own_verdict(item, standard) == verdict {
      any finding in result { finding.item == item }
    }
  }

  visits = visit_all(kitchen, dish)
  proof visits_are_complete(kitchen, dish, visits)
  var findings = List<Finding>()
  for at, visit in visits {
    invariant every done in 0..at {
      if kitchen.own_verdict(visits[done].item, standard) == verdict {
        any finding in findings { finding.item == visits[done].item }
      }
    }

    if kitchen.own_verdict(visit.item, standard) == verdict {
      findings.push(Finding { item: visit.item, chain: chain_to(kitchen, dish, visits, at) })
    }
  }

  findings
}

proof fn chain_ends_in_visit(
  kitchen: Kitchen,
  dish: Key,
  visits: [Visit],
  chain: [Key],
  item: Key,
) {
  require is_visited(visits, dish), is_closed(kitchen, visits), is_chain(kitchen, chain, dish, item)
  claim is_visited(visits, item)
  decreases chain.size

  if chain.size > 1 {
    chain_ends_in_visit(kitchen, dish, visits, chain[..chain.size - 1], chain[chain.size - 2])
  }
}

proof fn visits_are_complete(kitchen: Kitchen, dish: Key, visits: [Visit]) {
  require is_visited(visits, dish), is_closed(kitchen, visits)
  claim every item: Key {
    if reaches(kitchen, dish, item) { is_visited(visits, item) }
  }

  prove every item: Key {
    if reaches(kitchen, dish, item) { is_visited(visits, item) }
  } by {
    prove every chain: List<Key> {
      if is_chain(kitchen, chain, dish, item) { is_visited(visits, item) }
    } by {
      chain_ends_in_visit(kitchen, dish, visits, chain, item)
    }
  }
}

pub spec fn is_supported(kitchen: Kitchen, dish: Key, standard: Standard) -> Bool {
  every item: Key {
    if reaches(kitchen, dish, item) {
      kitchen.is_documented(item, standard) and not kitchen.warns(item, standard)
    }
  }
}

pub spec fn is_contradicted(kitchen: Kitchen, dish: Key, standard: Standard) -> Bool {
  any item: Key {
    reaches(kitchen, dish, item) and kitchen.warns(item, standard)
  }
}

// What stands between a dish and a standard: suppliers' warnings, and gaps in the records.
pub data Assessment { warnings: List<Finding>, gaps: List<Finding> }

pub fn Assessment.verdict(self) -> Verdict {
  if not @warnings.is_empty() { return :contradicted }
  if @gaps.is_empty() { :confirmed } else { :unknown }
}

// The records neither warn against the item nor clear it.
pub spec fn is_gap(kitchen: Kitchen, item: Key, standard: Standard) -> Bool {
  not kitchen.warns(item, standard) and not kitchen.is_documented(item, standard)
}

// The assessment has all of the dish's warnings and gaps and no others, each with a real chain.
pub spec fn is_traced(
  kitchen: Kitchen,
  dish: Key,
  standard: Standard,
  assessment: Assessment,
) -> Bool {
  (every warning in assessment.warnings {
    is_chain(kitchen, warning.chain, dish, warning.item) and kitchen.warns(warning.item, standard)
  })
    and (every gap in assessment.gaps {
      is_chain(kitchen, gap.chain, dish, gap.item) and is_gap(kitchen, gap.item, standard)
    })
    and (every item: Key {
      if reaches(kitchen, dish, item) and kitchen.warns(item, standard) {
        any warning in assessment.warnings { warning.item == item }
      }
    })
    and (every item: Key {
      if reaches(kitchen, dish, item) and is_gap(kitchen, item, standard) {
        any gap in assessment.gaps { gap.item == item }
      }
    })
}

pub fn assess(kitchen: Kitchen, dish: Key, standard: Standard) -> Assessment {
  claim (result.verdict() == :confirmed) == is_supported(kitchen, dish, standard)
  claim (result.verdict() == :contradicted) == is_contradicted(kitchen, dish, standard)
  claim is_traced(kitchen, dish, standard, result)

  Assessment {
    warnings: find(kitchen, dish, standard, :contradicted),
    gaps: find(kitchen, dish, standard, :unknown),
  }
}

// The harm, from a guest's side: nobody who asked for no nuts is cleared to eat an ingredient that
// has a supplier's warning of nuts.
pub proof fn a_nut_warning_is_never_lost(kitchen: Kitchen, dish: Key, item: Key, product: Product) {
  require reaches(kitchen, dish, item)
  require kitchen.products.get(item) is some(products) and products.has(product)
  require product.contains.has(:peanuts)
    or product.may_contain.has(:peanuts)
    or product.contains.has(:tree_nuts)
    or product.may_contain.has(:tree_nuts)
  claim assess(kitchen, dish, :diet(:nut_free)).verdict() == :contradicted
}

// Nor is anyone cleared to eat an ingredient that the records say nothing about.
pub proof fn an_unrecorded_item_is_never_cleared(
  kitchen: Kitchen,
  dish: Key,
  item: Key,
  standard: Standard,
) {
  require reaches(kitchen, dish, item)
  require not kitchen.products.has(item), not kitchen.recipes.has(item)
  claim assess(kitchen, dish, standard).verdict() != :confirmed
}
