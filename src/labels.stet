// Words for claims about a labeling, which divides edges into groups by giving each one a number.

// The items that have this label, in their order.
pub spec fn with_label<T: Exact>(items: [T], labels: [Size], label: Int) -> [T] {
  require labels.size == items.size
  claim result.size == labels.count(each => each == label)
  claim every item in result {
    any at, each in items { labels[at] == label and each == item }
  }

  claim every at, item in items {
    if labels[at] == label { result.has(item) }
  }

  if items.size == 0 { return [] }
  last = items.size - 1
  earlier = with_label(items[..last], labels[..last], label)
  if labels[last] == label { earlier + [items[last]] } else { earlier }
}

// Whether `group` is all of the items that have one of the labels.
pub spec fn is_group<T: Exact>(group: [T], items: [T], labels: [Size]) -> Bool {
  require labels.size == items.size
  claim if result { group.size > 0 }

  any label in labels { group == with_label(items, labels, label) }
}
