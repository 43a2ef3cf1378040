// The user's names for categories. A label names one category, and a category has at most one
// label.

import ./tally { Category }

pub type Labels<Label: Key + Owned + Copy> {
  by_label: Map<Label, Category> = Map(),
  by_category: Map<Category, Label> = Map(),
}
  claim every label, category in @by_label { @by_category.get(category) == label }
  claim every category, label in @by_category { @by_label.get(label) == category }

pub fn Labels.new() -> Labels<Label> { Labels {} }

pub fn Labels.category(self, label: Label) -> Category? { try @by_label.get(label) }

pub fn Labels.label(self, category: Category) -> read Label? { @by_category.get(category) }

// Gives a category a label that's free, in place of any that it had.
pub fn Labels.set(edit self, category: Category, label: Label) {
  proved require @category(label) is none
  claim @category(label) == category
  claim every other: Category {
    other == category or @label(other) == (old self).label(other)
  }

  if @by_category.put(category, label) is some(earlier) { @by_label.swap_remove(earlier) }
  @by_label[label] = category
}

pub fn Labels.remove(edit self, category: Category) {
  claim @label(category) is none
  claim every other: Category {
    other == category or @label(other) == (old self).label(other)
  }

  if @by_category.swap_remove(category) is some(label) { @by_label.swap_remove(label) }
}

pub fn Labels.remove_all(edit self, categories: [Category]) {
  claim every category: Category {
    if categories.has(category) {
      @label(category) is none
    } else {
      @label(category) == (old self).label(category)
    }
  }

  for category in categories { @remove(category) }
}
