// What the page calls each van. The colors are those of draw/inks.stet, but dark enough for text.
import ../rules/fleet { VanId }

pub table Livery | label: Str | color: Literal {
  plum           | "Plum van" | "#8a3fd1"
  blue           | "Blue van" | "#1f66e0"
  gold           | "Gold van" | "#946f00"
}

pub fn of(van: VanId) -> Livery { Livery.all[van] }
