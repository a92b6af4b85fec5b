// A fact about sums that several proofs use.

// A total can be taken item by item, or class by class with a count for each.
pub proof fn sum_by_classes(classes: [Int], worths: [Int]) {
  require every class in classes { 0 <= class < worths.size }
  decreases classes.size
  claim range_list(0, worths.size)
      .sum(class => classes.count(each => each == class) * worths[class])
    == classes.sum(class => worths[class])

  if classes.last() is some(last) {
    rest = classes[..classes.size - 1]
    sum_by_classes(rest, worths)

    sum_differs_at(
      range_list(0, worths.size),
      last,
      class => classes.count(each => each == class) * worths[class],
      class => rest.count(each => each == class) * worths[class],
    )
  }
}
