// The grounds that a queen can land on, how many sites each has, and what a nest there is worth.

// They're listed from the poorest to the richest.
pub table Ground | title: Str {
  lawn           | "Lawn"
  flowerbed      | "Flowerbed"
  patio          | "Patio"
}

// A number of sites on each ground.
pub data Sites { lawn: Size = 0, flowerbed: Size = 0, patio: Size = 0 }

// A week from before there were grounds is played by the same rules. All its sites are on the lawn,
// so nobody can choose anything else, and each nest counts as one. So `has_grounds` only decides
// what's shown and how it's saved. Claims name the layout instead, so that they check that column.
pub table Layout | has_grounds: Bool | sites: Sites {
  one_lawn       | false             | Sites { lawn: 40 }
  three_grounds  | true              | Sites { lawn: 20, flowerbed: 12, patio: 8 }
}

pub fn Sites.on(self, ground: Ground) -> Size {
  match ground {
    :lawn => @lawn
    :flowerbed => @flowerbed
    :patio => @patio
  }
}

// A tie goes to the richer ground.
pub fn Sites.roomiest(self) -> Ground {
  claim every other: Ground {
    @on(other) < @on(result) or (@on(other) == @on(result) and not is_richer(other, result))
  }

  if @patio >= @flowerbed and @patio >= @lawn { return :patio }
  if @flowerbed >= @lawn { :flowerbed } else { :lawn }
}

// The points for a nest.
pub table worth(layout: Layout, ground: Ground) -> Size {
  :one_lawn      | _          => 1
  :three_grounds | :lawn      => 2
  :three_grounds | :flowerbed => 3
  :three_grounds | :patio     => 4
}

pub spec fn is_richer(ground: Ground, other: Ground) -> Bool {
  worth(:three_grounds, ground) > worth(:three_grounds, other)
}
