// Words and lemmas for claims about a labeling, which divides edges into groups by giving each one
// a number.
import ./counting { counts_match, range_has_each_once }

// The items that have this label, in their order.
pub spec fn with_label<T: Exact>(items: [T], labels: [Int], label: Int) -> [T] {
  claim if labels.size == items.size {
    result.size == labels.count(each => each == label)
      and (every item in result {
        any at, each in items { labels[at] == label and each == item }
      })
      and every at, item in items {
        if labels[at] == label { result.has(item) }
      }
  }

  if items.size == 0 or labels.size != items.size { return [] }
  last = items.size - 1
  earlier = with_label(items[..last], labels[..last], label)
  if labels[last] == label { earlier + [items[last]] } else { earlier }
}

// Whether `group` is all of the items that have one of the labels.
pub spec fn is_group<T: Exact>(group: [T], items: [T], labels: [Int]) -> Bool {
  require labels.size == items.size
  claim if result { group.size > 0 }

  any label in labels { group == with_label(items, labels, label) }
}

// How many groups there are, if each label is the position of one of the items.
pub spec fn group_count(labels: [Int]) -> Int {
  range_list(0, labels.size).count(label => labels.has(label))
}

// Whether each item's label is the position of the first item in its group.
pub spec fn is_rooted(labels: [Int]) -> Bool {
  every at, label in labels { 0 <= label <= at and labels[label] == label }
}

// The labeling once the groups that have these two labels are one.
pub spec fn joined(labels: [Int], a: Int, b: Int) -> [Int] {
  claim result.size == labels.size
  claim every at, label in labels {
    result[at] == if label == max(a, b) { min(a, b) } else { label }
  }

  labels.map(label => if label == max(a, b) { min(a, b) } else { label })
}

// The labeling of `count` items that start alone, once the groups of each pair have been joined.
pub spec fn labels_after(pairs: [(u32, u32)], count: Size) -> [Int] {
  claim result.size == count and is_rooted(result)

  (first, second) = pairs.last() else return range_list(0, count)
  before = labels_after(pairs[..pairs.size - 1], count)
  if first < count and second < count {
    joined(before, before[first], before[second])
  } else {
    before
  }
}

pub proof fn one_more_pair(pairs: [(u32, u32)], first: u32, second: u32, count: Size) {
  require first < count, second < count

  before = labels_after(pairs, count)
  claim labels_after(pairs + [(first, second)], count)
    == joined(before, before[first], before[second])
}

pub proof fn joining_leaves_one_fewer(labels: [Int], a: Int, b: Int) {
  require is_rooted(labels), labels.has(a), labels.has(b), a != b
  claim group_count(joined(labels, a, b)) == group_count(labels) - 1

  after = joined(labels, a, b)
  count_differs_at(
    range_list(0, labels.size),
    max(a, b),
    label => labels.has(label),
    label => after.has(label),
  )
}

pub proof fn one_group_for_each_label(keys: [Int], labels: [Int]) {
  require is_rooted(labels), keys.all_distinct(key => key)
  require every key in keys { labels.has(key) }, every label in labels { keys.has(label) }
  claim keys.size == group_count(labels)

  range_has_each_once(labels.size)
  counts_match(keys, _ => true, range_list(0, labels.size), label => labels.has(label), key => key)
}
