// A stack, as a person describes it: a few metals that repeat from the top down.
import ../rules/metals { Metal, Stack, most_layers }

pub type LayerCount = Int where 2 <= it <= most_layers
pub type Pattern = List<Metal> where it.size >= 1

pub data Design { pattern: Pattern, layers: LayerCount }

pub fn Design.stack(self) -> Stack {
  claim result.size == @layers
  claim every depth in 0..@layers {
    result[@layers - 1 - depth] == @pattern[depth % @pattern.size]
  }

  List.filled_by(@layers, k => @pattern[(@layers - 1 - k) % @pattern.size])
}

expect Design { pattern: [:gold, :silver, :copper], layers: 4 }.stack()
  == [:gold, :copper, :silver, :gold]

pub table Preset | label: Str | design: Design {
  classic        | "Classic"  | Design { pattern: [:silver, :shakudo, :copper], layers: 24 }
  cedar          | "Cedar"    | Design { pattern: [:copper, :shakudo, :copper, :gold], layers: 32 }
  midnight       | "Midnight" | Design { pattern: [:shakudo, :gold], layers: 26 }
  frost          | "Frost"    | Design { pattern: [:shibuichi, :silver, :shakudo, :silver], layers: 28 }
  ember          | "Ember"    | Design { pattern: [:copper, :silver, :copper, :shakudo], layers: 20 }
  sunrise        | "Sunrise"  | Design { pattern: [:gold, :copper, :silver, :copper], layers: 28 }
}
