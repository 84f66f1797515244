// The places in the sound where the grapnel can be dragged.

pub table Place | title: Str      | seabed: Str {
  chapel        | "Chapel Point"  | "It rattles over shingle, and then stops dead."
  gull          | "Gull Ledge"    | "Forty gulls watch it go, and offer advice."
  herring       | "Herring Hole"  | "It takes nearly all the wire you have."
  kettle        | "Kettle Rock"   | "The swell boils around the rock while you wait."
  mussel        | "Mussel Bank"   | "It crunches along the bottom like boots on frost."
  otter         | "Otter Steps"   | "Something with whiskers follows it down."
  puffin        | "Puffin Stack"  | "It's cold here, in the shadow of the cliff."
  seal          | "Seal Skerry"   | "The seals raise their heads and deny everything."
  widow         | "Widow's Elbow" | "The ebb leans on the wire until it hums."
}

// Its number on the chart.
pub fn Place.number(self) -> Int { Int(self) + 1 }
