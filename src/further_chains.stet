// Finds the other chains by which a warning gets into a dish. With only the shortest, a chef
// might take the pesto out of a soup, and leave the same nuts in its croutons.
part of tracing

// Finds more chains to one dish's `warnings`, until every ingredient or substitute of a recipe that
// brings one of them in is on some chain, unless its chain would go round in a circle. Listing all
// chains wouldn't do, since they can double with each level of nesting.
pub fn further_chains(kitchen: Kitchen, warnings: [Finding]) -> List<Finding> {
  claim every finding in result {
    is_chain(kitchen, finding.chain, warnings[0].chain[0], finding.item)
      and any warning in warnings { warning.item == finding.item }
  }

  dish = (warnings.first() else return []).chain[0]
  visits = visit_all(kitchen, dish)
  goals = warnings.map(warning => warning.item)
  onward = steps_toward(kitchen, visits, goals)
  var shown = Set<(Key, Key)>(), circling = Set<(Key, Key)>(), findings = List<Finding>()
  for warning in warnings { shown.extend(steps(warning.chain)) }

  for at, visit in visits {
    invariant all_lead_to(kitchen, dish, findings, goals)

    if not kitchen.recipes.has(visit.item) { continue }
    for used in kitchen.uses(visit.item) {
      if not onward.has(used) or shown.has((visit.item, used)) { continue }

      // The chain to this item is the chain to its parent and one step more. If that step circled,
      // and this is the very step that came next, then `follow` would go through the same items in
      // the same order, and circle again. So skipping it loses no chain, and saves quadratic time.
      is_retraced = at > 0
        and circling.has((visits[visit.parent].item, visit.item))
        and onward[visit.item] == used
      followed = if is_retraced {
        none
      } else {
        follow(kitchen, onward, chain_to(kitchen, dish, visits, at), used)
      }

      finding = followed else {
        circling.add((visit.item, used))
        continue
      }

      shown.extend(steps(finding.chain))
      findings.push(finding)
    }
  }

  findings
}

spec fn all_lead_to(kitchen: Kitchen, dish: Key, findings: [Finding], goals: [Key]) -> Bool {
  every finding in findings {
    is_chain(kitchen, finding.chain, dish, finding.item) and goals.has(finding.item)
  }
}

fn steps(chain: [Key]) -> List<(Key, Key)> {
  List.filled_by(chain.size - 1, at => (chain[at], chain[at + 1]))
}

// For each item that leads to a goal, the next item on its way to the nearest one. A goal has none.
type Onward = Map<Key, Key?>

spec fn follows_records(kitchen: Kitchen, onward: Onward) -> Bool {
  every item, next in onward {
    if next is some(used) { kitchen.can_use(item, used) }
  }
}

spec fn ends_at(onward: Onward, goals: [Key]) -> Bool {
  every item, next in onward {
    if next is none { goals.has(item) }
  }
}

fn steps_toward(kitchen: Kitchen, visits: [Visit], goals: [Key]) -> Onward {
  claim follows_records(kitchen, result) and ends_at(result, goals)

  users = users_of(kitchen, visits)
  var onward = Onward(), queue = Deque<Key>()
  for goal in goals {
    invariant follows_records(kitchen, onward) and ends_at(onward, goals)

    onward[goal] = none
    queue.push_back(goal)
  }

  while queue.pop_front() is some(item) {
    item_users = users.get(item) else continue
    for user in item_users {
      if onward.has(user) { continue }
      onward[user] = item
      queue.push_back(user)
    }
  }

  onward
}

spec fn are_users(kitchen: Kitchen, users: Map<Key, List<Key>>) -> Bool {
  every used, items in users {
    every item in items { kitchen.can_use(item, used) }
  }
}

// For each item, the visited items that can use it.
fn users_of(kitchen: Kitchen, visits: [Visit]) -> Map<Key, List<Key>> {
  claim are_users(kitchen, result)

  var users = Map<Key, List<Key>>()
  for visit in visits {
    invariant are_users(kitchen, users)

    for used in kitchen.uses(visit.item) {
      invariant are_users(kitchen, users)

      users.get_or_insert(used, []).push(visit.item)
    }
  }

  users
}

// Goes on from the end of `start` to `first`, and from there to the nearest goal. Returns none if
// that passes through anything twice.
fn follow(kitchen: Kitchen, onward: Onward, start: [Key], first: Key) -> Finding? {
  proved require follows_records(kitchen, onward), start.size > 0, repeats_nothing(start)
  proved require is_chain(kitchen, start, start[0], start[start.size - 1])
  proved require kitchen.can_use(start[start.size - 1], first)
  claim if result is some(finding) {
    is_chain(kitchen, finding.chain, start[0], finding.item)
      and onward.has(finding.item)
      and onward[finding.item] is none
  }

  var chain = copy start, passed = Set.of(start), item = first
  while not passed.has(item) {
    invariant repeats_nothing(chain) and every each in chain { passed.has(each) }
    invariant chain.size > 0
      and is_chain(kitchen, chain, start[0], chain[chain.size - 1])
      and kitchen.can_use(chain[chain.size - 1], item)

    passed.add(item)
    chain.push(item)
    item = onward[item] else return Finding { item, chain }
  }

  none
}
