// The grounds that a queen can land on, how many sites each has, and what a nest there is worth.

// They're listed from the poorest to the richest.
pub table Ground | title: Str {
  lawn           | "Lawn"
  flowerbed      | "Flowerbed"
  patio          | "Patio"
}

// A number of sites on each ground.
pub data Sites { lawn: Size = 0, flowerbed: Size = 0, patio: Size = 0 }

// A week from before there were grounds is played by the same rules. All its sites are on the lawn,
// so nobody can choose anything else, and each nest counts as one.
pub table Layout | sites: Sites {
  one_lawn       | Sites { lawn: 40 }
  three_grounds  | Sites { lawn: 20, flowerbed: 12, patio: 8 }
}

pub fn Sites.on(self, ground: Ground) -> Size {
  match ground {
    :lawn => @lawn
    :flowerbed => @flowerbed
    :patio => @patio
  }
}
