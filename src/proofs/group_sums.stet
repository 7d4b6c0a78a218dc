// Lemmas about a sum over the members of a group, whose order isn't known after a change.
import idmap { Groups, Id }

// What one member adds to its group's sum.
pub spec fn share<A, B>(groups: Groups<A, B>, owner: Id<A>, member: Id<B>, amount: Int) -> Int {
  if groups.owner_of(member) == owner { amount } else { 0 }
}

// If only one member's group or amount changes, the sum changes by just that member's share.
pub proof fn one_member_changed<A, B>(
  before: Groups<A, B>,
  after: Groups<A, B>,
  owner: Id<A>,
  changed: Id<B>,
  f: fn(Id<B>) -> Int,
  g: fn(Id<B>) -> Int,
) {
  require every id: Id<B> {
    id == changed or share(before, owner, id, f(id)) == share(after, owner, id, g(id))
  }

  claim before.members_of(owner).sum(f) - share(before, owner, changed, f(changed))
    == after.members_of(owner).sum(g) - share(after, owner, changed, g(changed))

  one_item_changed(before.members_of(owner), after.members_of(owner), changed, f, g)
}

spec fn has_no_repeats<T>(items: [Id<T>]) -> Bool {
  every j in 0..items.size {
    every i in 0..j { items[i] != items[j] }
  }
}

spec fn term<T>(items: [Id<T>], item: Id<T>, amount: Int) -> Int {
  if items.has(item) { amount } else { 0 }
}

// By induction, taking an item out of both lists at a time.
proof fn one_item_changed<T>(
  a: [Id<T>],
  b: [Id<T>],
  changed: Id<T>,
  f: fn(Id<T>) -> Int,
  g: fn(Id<T>) -> Int,
) {
  require has_no_repeats(a), has_no_repeats(b)
  require every x: Id<T> { x == changed or term(a, x, f(x)) == term(b, x, g(x)) }
  claim a.sum(f) - term(a, changed, f(changed)) == b.sum(g) - term(b, changed, g(changed))
  decreases a.size + b.size

  if a.size + b.size == 0 { return }
  item = if a.size > 0 { a[0] } else { b[0] }
  taking_out(a, item, f)
  taking_out(b, item, g)
  one_item_changed(less(a, item), less(b, item), changed, f, g)
}

spec fn less<T>(items: [Id<T>], item: Id<T>) -> [Id<T>] {
  if items.find(item) is some(at) { items.without(at) } else { items }
}

proof fn taking_out<T>(items: [Id<T>], item: Id<T>, f: fn(Id<T>) -> Int) {
  require has_no_repeats(items)
  claim has_no_repeats(less(items, item))
  claim less(items, item).size == items.size - term(items, item, 1)
  claim less(items, item).sum(f) == items.sum(f) - term(items, item, f(item))
  claim every x: Id<T> { less(items, item).has(x) == (x != item and items.has(x)) }

  // This is where the third claim comes from.
  if items.find(item) is some(at) { sum_without(items, at, f) }
}
