// The metals, and the stacks that can be made of them.

// Work is how far metal has been deformed, in millionths. Stretching it by 1% adds 10,000.
pub type Work = Int where 0 <= it <= most_work
pub const most_work = 5_000_000

// `limit` is how much work a metal takes between two heatings without cracking. `bare` is its color
// when it's freshly cut, and `patina` is its color once it has been polished and finished.
pub table Metal | label: Str  | limit: Work | bare: u32 | patina: u32 {
  copper        | "Copper"    | 720_000     | 0xe8946a  | 0xc85a30
  silver        | "Silver"    | 800_000     | 0xe9e9e6  | 0xf6f4ee
  gold          | "Gold"      | 950_000     | 0xf5cd6e  | 0xffc648
  brass         | "Brass"     | 560_000     | 0xd6c078  | 0xbfa04a
  shakudo       | "Shakudō"   | 640_000     | 0x66545a  | 0x272638
  shibuichi     | "Shibuichi" | 520_000     | 0x9c9d98  | 0x68797c
}

pub const most_layers = 32

// The metal of each layer, from the bottom up.
pub type Stack = List<Metal> where 2 <= it.size <= most_layers

// Bonded layers stretch together, so a stack is only as forgiving as its most brittle metal.
pub fn limit_of(stack: Stack) -> Work {
  claim every metal in stack { result <= metal.limit }
  claim any metal in stack { result == metal.limit }

  var least = stack[0].limit
  for metal in stack { least = min(least, metal.limit) }
  least
}

expect limit_of([:gold, :brass, :silver]) == 560_000
