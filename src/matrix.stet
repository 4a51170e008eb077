// Expands a template's settings into the combinations that it runs on.

// One setting, such as the platform, and the values to try for it.
pub data Axis { name: Text, values: List<Text> }

// One value for each axis, in the order of the axes.
pub type Combination = List<Text>

// The value that a pattern asks of the axis at this position.
pub data Choice { axis: Size, value: Text }

// Picks out the combinations that have all of these choices, whatever their other values.
pub data Pattern { choices: List<Choice> }

pub data Matrix {
  axes: List<Axis> = [],
  inclusions: List<Combination> = [],
  exclusions: List<Pattern> = [],
  // Whether the inclusions are all the combinations, even if there are none of them.
  is_list: Bool = false,
}

pub fn Pattern.matches(self, combination: [Text]) -> Bool {
  claim result == is_match(self, combination)

  @choices.all(choice => {
    choice.axis < combination.size and combination[choice.axis] == choice.value
  })
}

// Returns each combination once. The last axis varies fastest, and the inclusions come at the end.
pub fn Matrix.expand(self) -> List<Combination> {
  claim result.all_distinct(combination => combination)
  claim every combination: Combination { result.has(combination) == survives(self, combination) }

  crossed: List<Combination> = if @is_list { [] } else { product(@axes) }
  candidates = Set.of(crossed + @inclusions).keys()
  candidates.filter(combination => not @exclusions.any(pattern => pattern.matches(combination)))
}

// Returns the axes with each value once, and with the values that the inclusions add.
pub fn Matrix.all_axes(self) -> List<Axis> {
  List.filled_by(@axes.size, position => {
    included = @inclusions.map(combination => combination[position])
    Axis { name: @axes[position].name, values: Set.of(@axes[position].values + included).keys() }
  })
}

// With no axes there's one combination, the empty one, so a plain template becomes one job.
fn product(axes: [Axis]) -> List<Combination> {
  claim every combination: Combination {
    result.has(combination) == is_drawn_from(axes, combination)
  }

  var combinations: List<Combination> = [[]]
  for axis in axes { combinations = extended(combinations, axis.values) }

  combinations
}

fn extended(prefixes: [Combination], values: [Text]) -> List<Combination> {
  claim every combination: Combination {
    result.has(combination)
      == (combination.size > 0
        and prefixes.has(combination[..combination.size - 1])
        and values.has(combination[combination.size - 1]))
  }

  prefixes.flat_map(prefix => values.map(value => prefix + [value]))
}

spec fn is_drawn_from(axes: [Axis], combination: [Text]) -> Bool {
  combination.size == axes.size and every i in 0..axes.size { axes[i].values.has(combination[i]) }
}

pub spec fn is_match(pattern: Pattern, combination: [Text]) -> Bool {
  every choice in pattern.choices { combination.get(choice.axis) == choice.value }
}

pub spec fn survives(matrix: Matrix, combination: Combination) -> Bool {
  (matrix.inclusions.has(combination)
      or (not matrix.is_list and is_drawn_from(matrix.axes, combination)))
    and every pattern in matrix.exclusions { not is_match(pattern, combination) }
}
