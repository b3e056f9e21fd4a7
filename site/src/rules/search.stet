// Finds the payments that pass the least money through go-betweens, and of those the fewest.
//
// The best payments never form a loop, since money could be shifted round one until a payment
// vanished. So they form trees. In a tree, each amount is forced: the payment that joins a branch
// to its parent carries the net position of everyone in the branch. That leaves only the shapes to
// choose, and this tries them all, building each set of people's best from those of smaller sets.
//
// Nothing here is proved. plan.stet has each answer checked.
import ./arrow { Arrow, Person, max_people, net }
import ./lines { Line, can_pay, groups }

// A person's position in their group. The position after the last is the outside world, which is
// the parent of each tree's root. Whatever the group can't settle stays with those roots.
type Member = Int

// A set of members, with a bit for each.
type Members = Int

// The cheapest of several options.
data Best { option: Int, cost: Int }

type Search {
  group: [Person],
  are_linked: List<List<Bool>>,
  // The net position of each set.
  nets: List<Int>,
  // For a parent and a set that's one branch of it, the member who deals with the parent.
  heads: List<List<Best?>>,
  // For a parent and the set of everyone below it, the first branch.
  first_branches: List<List<Best?>>,
}

// The payments are in no particular order.
pub fn best_payments(debts: [Arrow], lines: [Line]) -> List<Arrow> {
  var payments = List<Arrow>()
  for group in groups(lines) {
    var search = Search(debts, lines, group)
    search.fill_tables()
    search.collect(search.outside(), search.whole_group(), edit payments)
  }

  payments
}

fn Search.new(debts: [Arrow], lines: [Line], group: [Person]) -> Search {
  var nets: List<Int> = [0]
  for person in group {
    own = net(debts, person)
    nets.append(nets.map(others => others + own))
  }

  blank = List.filled(group.size + 1, List<Best?>.filled(nets.size, none))
  are_linked = group.map(a => group.map(b => can_pay(lines, a, b)))
  Search { group, are_linked, nets, heads: blank, first_branches: blank }
}

fn Search.outside(self) -> Member { @group.size }

fn Search.whole_group(self) -> Members { @nets.size - 1 }

fn only(member: Member) -> Members { 1 << member }

fn Search.fill_tables(edit self) {
  for members in 1..=@whole_group() {
    for parent in 0..=@outside() {
      if members & only(parent) != 0 { continue }
      @heads[parent][members] = @best_head(parent, members)
      @first_branches[parent][members] = @best_first_branch(parent, members)
    }
  }
}

fn Search.best_head(self, parent: Member, branch: Members) -> Best? {
  var best: Best? = none
  for head in 0..@group.size {
    if branch & only(head) == 0 { continue }
    joining = @cost_to_join(parent, head, branch) else continue
    below = @cost_below(head, branch - only(head)) else continue
    if is_better(joining + below, best) { best = Best { option: head, cost: joining + below } }
  }

  best
}

// Tries each branch that has the set's lowest member, who has to be in one of them.
fn Search.best_first_branch(self, parent: Member, members: Members) -> Best? {
  others = members & (members - 1)
  var best: Best? = none, rest = others
  loop {
    branch = members - rest
    if @heads[parent][branch] is some(head) and @cost_below(parent, rest) is some(beside) {
      cost = head.cost + beside
      if is_better(cost, best) { best = Best { option: branch, cost } }
    }

    if rest == 0 { return best }
    rest = (rest - 1) & others
  }
}

fn is_better(cost: Int, best: Best?) -> Bool {
  if best is some(so_far) { cost < so_far.cost } else { true }
}

fn Search.cost_below(self, parent: Member, members: Members) -> Int? {
  if members == 0 { 0 } else { @first_branches[parent][members]?.cost }
}

fn Search.cost_to_join(self, parent: Member, head: Member, branch: Members) -> Int? {
  cents = @nets[branch]
  if parent == @outside() {
    return if @may_be_left_with(head, cents) { 0 } else { none }
  }

  if not @are_linked[parent][head] { return none }

  // There are fewer payments than people, so one cent outweighs any number of payments.
  if cents == 0 { 0 } else { cents.abs() * max_people + 1 }
}

fn Search.may_be_left_with(self, member: Member, cents: Int) -> Bool {
  [@nets[only(member)], @nets[@whole_group()]].all(whole => min(whole, 0) <= cents <= max(whole, 0))
}

// Follows the choices in the tables, and adds the payments that they stand for.
fn Search.collect(self, parent: Member, members: Members, edit payments: List<Arrow>) {
  if members == 0 { return }
  branch = @first_branches[parent][members]?.option else panic("a group's lines don't join it")
  head = @heads[parent][branch]?.option else panic("a chosen branch has no head")
  if parent != @outside() {
    cents = @nets[branch]
    if cents > 0 { payments.push(Arrow(@group[parent], @group[head], cents)) }
    if cents < 0 { payments.push(Arrow(@group[head], @group[parent], -cents)) }
  }

  @collect(head, branch - only(head), edit payments)
  @collect(parent, members - branch, edit payments)
}
