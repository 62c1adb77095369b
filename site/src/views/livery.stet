// Each bus has one color everywhere on the page. The rows are in the order of a town's buses.
pub table Livery | label: Str | color: Literal {
  red            | "Red"      | "#d6402f"
  blue           | "Blue"     | "#2878c8"
  yellow         | "Yellow"   | "#e5a00d"
}
